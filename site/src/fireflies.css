.fireflies { position: relative; grid-area: 1 / 1; overflow: hidden; pointer-events: none }

span {
  position: absolute;
  width: 5px;
  height: 5px;
  border-radius: 50%;
  background: #fffbd0;
  box-shadow: 0 0 10px 5px rgb(236 255 130 / 0.65);
  opacity: 0;
  animation: wander 5s ease-in-out 4;
}

@keyframes wander {
  25%, 65% { opacity: 1 }
  45% { opacity: 0.4 }
  to { translate: var(--drift) -4rem }
}

@media (prefers-reduced-motion: reduce) {
  .fireflies { display: none }
}
