/* It's wide enough for a second tap, which seldom lands just where the first did. */
.shield { position: fixed; z-index: 1000; width: 64px; height: 64px; translate: -50% -50%; user-select: none; touch-action: manipulation; }
