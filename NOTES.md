# Notes

## Open questions
- SPEC.md doesn't say what makes an interval "good". Here it is a run of whole swings in which gas
  flowed, the arc burned steadily, and the voltage showed the torch at the right height and centered
  in a groove. A short circuit or dropout of a few milliseconds doesn't spoil a swing.
- SPEC.md names no process. The defaults suit TIG with cold wire, and fit the simulated head only.
  A real head needs its own thresholds and gains.

## Rules that must always hold
1. The arc never starts without confirmed gas flow, and never stays on without flow.
2. Samples taken during ignition or a short circuit never steer the torch.
3. A seam is called complete only when recorded good intervals cover every encoder step around the
   tank.
4. A step is recorded as good only if it really was welded, on the seam.
5. After the arc goes out, the tank backs up, so that the new bead overlaps the old one.
6. The slides are never sent past their travel.
7. Whatever the sensors say, the driver doesn't crash, and a stop request puts the arc out at once.
