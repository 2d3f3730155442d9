.scene { position: absolute; inset: 0; width: 100%; height: 100% }

/* Each introduction has a room of its own, and the sky darkens as the evening goes on. */
.with-flatmate { --wall: #1b5f66; --sky: #d98a6c }
.with-aunt { --wall: #3d5c3f; --sky: #99608a }
.with-boss { --wall: #8a4a35; --sky: #4b4585 }
.with-ex { --wall: #533a7a; --sky: #232c5e }
.with-ambassador { --wall: #7f2b41; --sky: #151a3d }

/* The stranger is drawn in a mirror, so the same motion brings them in from the other side. */
.listener, .stranger { animation: walk-in 600ms ease-out }
.listener { --blink-delay: -1.3s }
.stranger { --blink-delay: -2.9s }

@keyframes walk-in { from { translate: -260px 0; opacity: 0 } }
