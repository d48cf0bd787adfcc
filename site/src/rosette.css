.rosette {
  flex: none;
  width: var(--rosette-width, 2.2rem);
  fill: #e6dcc8;
}

.tails { fill: #d6455d; }
.rosette-no_medal .tails { fill: #d9ccb2; }
.rosette-bronze { fill: #c5824a; }
.rosette-silver { fill: #a9b4c4; }
.rosette-gold { fill: #f2b33d; }

.middle {
  fill: rgb(255 255 255 / 0.3);
  stroke: white;
  stroke-width: 1.4;
  stroke-dasharray: 3 2.2;
}
