# Notes

## Open questions for the owner

- **Which way does the trim pull?** SPEC.md doesn't say. Here a code's correction is the code times
  the step, and is added to the offset, so a crystal that runs fast gets a negative code. For a part
  whose register counts the other way, enter its codes negated.
- **Is an offset measured with the trim on?** It may be. A measurement can give the `trim_code` that
  was set, and that correction is taken out before the fit. Without one it counts as untrimmed.
- **When is the next visit?** Each device has an interval, counted from its last measurement, or from
  its installation if it has none. If that day has passed, the prediction is for today.
- **How many measurements make a curve?** Any two ages do, and one age gives a flat line. So two noisy
  readings a few days apart on an old crystal can give a steep curve, and mark it for replacement.
  Should a fit need a least span of ages?

## What must always hold

1. A recommended code is a whole number between the device's lowest and highest codes.
2. No other code in that range cancels the predicted offset better, and of two that do equally well,
   the one of smaller magnitude is recommended.
3. A device is marked as needing a new crystal exactly when the correction that it needs is beyond
   its range, and its code is then the nearer end.
4. A device's curve comes from all of its own measurements, and from no others.
5. Nobody sees, counts, exports or changes another site's devices.
6. A recommendation is never out of date: it follows each change to the device or its measurements
   at once, and is worked out again every night.
