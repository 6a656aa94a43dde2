.not-you { display: block; margin-inline-start: auto; white-space: nowrap }

/* Only the name is cut short, so that "Sign out" is always on the screen. */
.name {
  display: inline-block;
  max-width: min(100vw - 12.5rem, 24rem);
  overflow: hidden;
  text-overflow: ellipsis;
  vertical-align: bottom;
}
