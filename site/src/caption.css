.caption {
  position: absolute;
  inset: 0.6rem 0.75rem auto;
  z-index: 1;
  margin: 0;
  text-align: center;
  pointer-events: none;
}

span {
  display: inline-block;
  padding: 0.4rem 1rem;
  border-radius: 1rem;
  background: rgb(59 43 58 / 0.88);
  color: var(--cream);
  font-size: 0.95rem;
  line-height: 1.3;
}

@media (max-width: 700px), (max-height: 500px) {
  span { font-size: 0.82rem; }
}
