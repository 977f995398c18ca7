div { display: grid; visibility: hidden; }

p { grid-area: 1 / 1; }
p::before { content: attr(data-words); }
