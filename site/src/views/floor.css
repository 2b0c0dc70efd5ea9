.floor {
  display: block;
  width: 100%;
  border-radius: 6px;
  box-shadow: 0 8px 24px #0008;
  user-select: none;
}

.landing { animation: land 450ms cubic-bezier(0.3, 1.4, 0.6, 1) }
@keyframes land { from { transform: scale(1.3); opacity: 0.2 } }
