/* The board is as large as it can be while the bars above and below it are still in the window. */
.board {
  flex: none;
  align-self: center;
  width: min(100%, max(480px, (100dvh - 250px) * var(--shape)));
  outline: none;
}

svg { display: block; width: 100%; overflow: visible; user-select: none; touch-action: none }
