.geyser { animation: erupt 0.7s ease-out }
.jet { fill: #fff1dc; opacity: 0.5; filter: blur(3px); animation: surge 0.7s ease-in-out infinite alternate }
circle { fill: var(--gold); opacity: 0; animation: spray 1.4s ease-out infinite }

@keyframes erupt {
  from { transform: scale(0.4, 0) }
}

@keyframes surge {
  to { transform: scale(1.2, 0.88) }
}

@keyframes spray {
  from, 70% { opacity: 1 }
  to { transform: translateY(-200px) }
}
