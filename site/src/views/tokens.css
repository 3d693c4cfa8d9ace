@media (prefers-reduced-motion: no-preference) {
  .token { transition: translate 240ms ease-in-out }
  .turntable { transition: rotate 160ms ease-in-out }

  /* The cat's move follows the mice's, as it does in the rules. */
  .cat-token, .cat-token .turntable { transition-delay: 240ms; transition-duration: 260ms }
}
