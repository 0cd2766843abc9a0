.remark {
  position: absolute;
  bottom: calc(100% + 0.7rem);
  left: 100%;
  width: max-content;
  max-width: 15rem;
  padding: 0.3rem 0.8rem;
  border-radius: 1rem;
  color: var(--paper);
  background: #232a55dd;
  font: italic 1.05rem / 1.2 var(--font-heading);
  text-align: center;
  translate: -50%;
  pointer-events: none;
  animation: appear 0.5s;
}

.remark::before { content: none }

.remark::after {
  content: "";
  position: absolute;
  top: 100%;
  left: calc(50% - 0.35rem);
  width: 0.7rem;
  height: 1.1rem;
  background: inherit;
  clip-path: polygon(0 0, 100% 0, 50% 100%);
}

@media /* stacked */ (orientation: portrait), (width < 781px), (height < 550px) {
  .remark { display: none }
}
