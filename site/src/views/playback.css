.playback {
  position: absolute;
  top: 0.6rem;
  right: 0.6rem;
  display: flex;
  gap: 0.25rem;
  align-items: center;
  padding: 0.2rem 0.4rem 0.2rem 0.2rem;
  border-radius: 10px;
  background: #10132ab0;
}

.playback input { width: 8rem; }
.playback button { white-space: nowrap; }

@media (max-width: 36rem) {
  .playback input { display: none; }
  .playback { gap: 0; }
}
