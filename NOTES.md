# Notes

## Open questions for the owner

None.

## What must always hold

1. A recommended code is a whole number between the device's lowest and highest codes.
2. No other code in that range cancels the predicted offset better, and of two that do equally well,
   the one of smaller magnitude is recommended.
3. A device is marked as needing a new crystal exactly when the correction that it needs is beyond
   its range, and its code is then the nearer end.
4. A device's curve comes from all of its own measurements, and from no others.
5. Nobody sees, counts, exports or changes another site's devices, and no reply depends on them.
6. A recommendation follows each change to the device or its measurements at once,
   and is worked out again every night.
7. A saved device's code, mark, headroom, drift, count and visit dates agree with its settings, its
   predicted offset and its measurements, and each logged `trim_code` is in its range.
8. One site's searches and sheets, however slow, leave database connections for the other sites.
9. A device whose ages span less than a tenth of the greatest has an aging rate of 0, and its curve
   still comes from all of its own measurements.
10. No new measurement is stored unless its sender said what trim was set, or that none was.

## Other rules

- A technician belongs to one site. The admin manages sites and technicians, and gets 403 for devices.
  The admin is trusted to hand out any site's tokens.
- A site's devices and writes have no cap.
- A serial is unique within its site. Another site's device gets 404, as if it didn't exist.
- A code's correction is the code times the step, and is added to the offset, so a crystal that runs
  fast gets a negative code. For a part whose register counts the other way, enter its codes negated.
- The next visit is an interval after the last, or after the installation if there's been none. An
  overdue device is predicted for today.
- Offsets and steps have at most three decimal places, and more are refused.
- The code is chosen for the prediction that's shown, which is rounded to three places. With a step of
  10, a prediction of 5.0003 counts as a tie, and gets code 0.
- An offset, or the correction at either end of a trim, is at most 1,000,000,000 ppb in size. Codes
  fit in 32 bits with a sign. Ages and intervals are whole days, up to a century.
- Dates are in UTC. An installation or a measurement may be dated tomorrow, for sites to the east,
  but no later.
- A measurement that leaves out `trim_code` gets 400 before its device is looked up, as for any other
  missing field. One that was saved without a code counts as having no correction, as a null does, and
  a reply leaves the field out for both.
- A change of settings that would put a logged code out of range, or a logged age in the future, gets 409.
- A changed step counts as a correction, so it also applies to the codes that were logged before.
- A device may have 10,000 measurements, and several of one age, which all count equally.
- A device with no measurements has null for its last visit, curve, prediction, code and headroom.
  Nulls sort last in either direction, and ties go by serial.
- Each copy of the server runs two of a site's searches or sheets at a time. The others wait their
  turn, and get 429 after 15 seconds. That suits the default of 16 connections, or a larger `SQL_POOL`.
- Deleting a device deletes its measurements. When a crystal is replaced, delete the device and add
  it again, so that the old crystal's measurements stay out of the new curve.
- The nightly refit begins at midnight UTC. If no server is running then, it begins when one starts.
- A forecast that an earlier release saved stays until the device's next refit, that night at the latest.
- A device whose refit fails keeps its last forecast, is logged, and is tried again until it succeeds.
  It holds up no others.
