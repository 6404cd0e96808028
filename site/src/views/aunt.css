svg { display: block; width: 100%; overflow: visible; clip-path: inset(-10% 0 0) }
path, ellipse { transition: d 0.35s, opacity 0.5s, fill 0.4s }

.head { transform-origin: 160px 250px; transition: rotate 0.5s }
.hat { transform-origin: 160px 100px; transition: translate 0.3s, rotate 0.5s }
.mood-caught .hat { translate: 0 -12px; rotate: -5deg }
.mood-hurt .hat { translate: 0 5px; rotate: 7deg }
.mood-caught .head { animation: shake 0.12s 5 }

.eye, .mouth { transform-box: fill-box; transform-origin: center }
.eye { animation: blink 5s infinite }
.talking { animation: talk 0.16s infinite alternate }
.tear { animation: fall 1.8s infinite ease-in }
.heart { animation: rise 2.1s infinite ease-out }

@keyframes blink { 0%, 95%, 100% { scale: 1 } 97% { scale: 1 0.1 } }
@keyframes talk { to { scale: 0.9 0.45 } }
@keyframes shake { 25% { translate: -3px } 75% { translate: 3px } }
@keyframes fall { 70% { opacity: 1 } to { translate: -2px 34px; opacity: 0 } }
@keyframes rise { from { translate: 0 30px; opacity: 0 } 30%, 70% { opacity: 1 } to { translate: 0 -14px; opacity: 0 } }
