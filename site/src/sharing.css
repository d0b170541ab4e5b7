.uncopied { width: min(30rem, 100% - 1rem); }
textarea { word-break: break-all; }
button { justify-self: end; }
