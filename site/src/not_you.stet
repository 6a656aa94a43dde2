// Says whose sign-in this is, for the next child at a shared device.

pub view NotYou(name: Str) {
  <button class="not-you small" aria-label="Not {name}? Sign out" on.click={Server.sign_out("/")}>
    "Not " <span class="name">{name}</span> "? " <b>"Sign out"</b>
  </button>
}
