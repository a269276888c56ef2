.apron {
  display: block;
  width: 100%;
  max-width: 480px;
  height: auto;
  margin-inline: auto;
  border-radius: 14px;
}

.aircraft {
  filter: drop-shadow(4px 5px 2px rgb(0 0 0 / 0.35));
  transition: opacity 1s;
}

/* Before and after the turn, a ghost of the aircraft marks its place. */
.inbound, .gone { opacity: 0.14 }

.vehicle {
  opacity: 0;
  translate: -70px 0;
  transition: translate 0.7s, opacity 0.7s;
}

.tanker, .carts { translate: 70px 0 }

.here {
  opacity: 1;
  translate: 0 0;
}

.here.awaited { filter: drop-shadow(0 0 2px #ffc24b) drop-shadow(0 0 6px #ffb020) }

.stream {
  fill: none;
  stroke-dasharray: 0 10;
  animation: stream 0.8s linear infinite;
}

.people {
  stroke: #ff7a93;
  stroke-width: 5;
  stroke-linecap: round;
}

.bags {
  stroke: #ffd98a;
  stroke-width: 5;
  stroke-linecap: square;
}

.outward { animation-direction: reverse }

.waves {
  stroke: #fff;
  stroke-opacity: 0.35;
  stroke-dasharray: 10 30;
  stroke-linecap: round;
}

@keyframes stream {
  to { stroke-dashoffset: -10 }
}

@media (prefers-reduced-motion: reduce) {
  .stream { animation: none }
  .aircraft, .vehicle { transition: none }
}

@media (max-width: 1020px) {
  .apron { order: 2 }
}
