// A jar of apple butter, drawn in the style of the other icons.
pub view Jar(...svg) {
  <svg
    viewBox="0 0 24 24"
    width="24"
    height="24"
    fill="none"
    stroke="currentColor"
    stroke-width="2"
    stroke-linejoin="round"
    aria-hidden="true"
    ...
  >
    <path class="glass" d="M8 6c0 2-3 2-3 5v8a3 3 0 0 0 3 3h8a3 3 0 0 0 3-3v-8c0-3-3-3-3-5z"/>
    <rect class="lid" x="6" y="2" width="12" height="4" rx="1"/>
    <rect class="lid" x="9" y="12" width="6" height="6" rx="1"/>
  </svg>
}
