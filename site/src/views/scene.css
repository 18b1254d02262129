.scene { position: sticky; top: 0; height: 100dvh; overflow: hidden; background: #27566b; user-select: none }
.foreground { position: absolute; width: 100%; height: 100%; overflow: visible }

@media (width < 56rem) {
  .scene { position: relative; height: max(24rem, 58svh) }
}
