// An arrow over the whirl, which shows a newcomer how to stir it.

pub view Invitation() {
  <svg class="invitation" viewBox="-500 -500 1000 1000" aria-hidden="true">
    <path id="invitation-baseline" d="M-228 0A228 228 0 0 1 228 0" fill="none"/>
    <path class="arrow" d="M-182 -105A210 210 0 0 1 182 -105M158 -115L182 -105L185 -131"/>
    <circle cx="-182" cy="-105" r="10"/>
    <text>
      <textPath href="#invitation-baseline" startOffset="50%">"drag around to stir"</textPath>
    </text>
  </svg>
}
