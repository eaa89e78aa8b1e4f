.finish { display: flex; flex-wrap: wrap; align-items: center; justify-content: center; gap: 1rem; font-size: 1.8rem; animation: arrive 0.5s ease-out }
.finish button { flex: 1; height: 4rem; border-radius: 2rem; font: 700 1.4rem var(--font-heading) }

@keyframes arrive {
  from { opacity: 0; scale: 0.85 }
}
