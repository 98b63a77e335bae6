.sky-word { fill: #f3e2ff; opacity: 0.6; font-size: 16px; letter-spacing: 1px; animation: float-up 0.5s ease-out; transition: all 1.2s }
.now { fill: var(--gold); opacity: 1; scale: 1.45; transition-duration: 0.1s }

@keyframes float-up {
  from { translate: 0 36px; opacity: 0 }
}
