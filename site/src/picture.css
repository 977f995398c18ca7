.picture {
  grid-area: picture;
  align-self: center;
}

svg {
  display: block;
  width: 100%;
  overflow: visible;
  stroke-linecap: round;
  stroke-linejoin: round;
}

@media (width < 1000px) {
  .picture { justify-self: center; width: min(100% + 2.5rem, 100svh); }
}
