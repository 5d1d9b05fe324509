.playback {
  position: absolute;
  top: 0.6rem;
  right: 0.6rem;
  display: flex;
  gap: 0.25rem;
  align-items: center;
  padding: 0.2rem 0.4rem 0.2rem 0.2rem;
  border-radius: 10px;
  background: #10132ab0;
}

.playback input { width: min(8rem, 16vw); }
.playback button { white-space: nowrap; }

/* Only Aim again fits beside a phone's clock, so the rest have a strip of their own below the sky. */
@media (max-width: 36rem) {
  .playback { position: static; gap: 0; height: var(--playback-strip); padding: 0 0.2rem; border-radius: 0; }
  .playback input { flex: 1; min-width: 0; }
  .again { position: absolute; top: 0.6rem; right: 0.6rem; }
}
