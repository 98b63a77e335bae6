.star { fill: #fff; opacity: 0.45 }
.terraces { fill: none; stroke: #c99a94; stroke-opacity: 0.16; stroke-width: 2; stroke-linecap: round }
.puff { opacity: 0; animation: drift 6s linear infinite }

@keyframes drift {
  from { transform: translateY(-5px) scale(0.5) }
  30% { opacity: 0.9 }
  to { transform: translate(24px, -150px) scale(1.5) }
}
