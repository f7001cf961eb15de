# Notes

## Open questions about the spec
- **Over what time is a band's energy compared?** The spec doesn't say. The flag goes by each band's
  energy over the whole response, which is what sets the level of steady traffic. The tail is fitted
  to the fade as well, but a poor fade alone doesn't flag a response.
- **What is the first arrival, if a simulator leaves rounding noise before it?** Here it's the first
  sample within 60 dB of the response's peak. `--onset-db` changes that.
- **What is the stated tolerance?** The spec gives no number. It's 1 dB unless `--tolerance` states
  another, and each file of taps records the one that it was judged by.

## Rules that must always hold
1. The first arrival stays on its exact sample, and nothing sounds before it.
2. Each band's energy is within the tolerance of the original's, or the response is flagged as unfit.
3. A response that's flagged as unfit is never played beside the others.
4. All designs share one loudness scale: a response that's half as strong sounds half as strong,
   whatever it's reduced or played with.
5. A response never gets more taps than the budget.
6. A file of taps reads back exactly as it was written, and a damaged one is refused.
