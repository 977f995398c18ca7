#misty-shade stop { stop-color: var(--shade); }
#misty-needles stop { stop-color: #43606b; }
