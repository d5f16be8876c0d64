# Notes

## Open questions
- SPEC.md names no protocol, so this project defines one. Speakers have to be taught it.
- It doesn't give the allowed rate. It's a setting, 500 corrections in a million samples by default.
- It doesn't say who may connect. The network is trusted: whoever can reach the server and knows
  the name of a vacant room can play in it, and nothing is encrypted.
- It doesn't say what to do when a speaker is too far off for single samples to help. Its stream is
  ended and a new one begins at the right place, since a short gap seems better than hours of echo.

## Rules that must always hold
1. No music goes missing or appears from nowhere. Each speaker's stream is as long as the source
   samples used, plus those inserted, minus those dropped.
2. Corrections never exceed the allowed rate, however wild a report is.
3. A resent packet contains exactly the same samples as the original.
4. A correction is a single sample, at the quietest place nearby. All other samples are untouched.
5. The rooms stay together for hours, and neither jitter nor one wild report pulls them apart.
6. A lost packet is sent again while there's still time to play it.
7. Music goes only to a speaker that asked for it, and no other sender can disturb its room.
