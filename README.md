# Fleet Aging Trim Advisor

An HTTP service on Postgres. Technicians log their devices' frequency offsets, and it fits each
crystal's aging, predicts the offset at the next visit, and recommends the trim code that best
cancels it. Each site sees only its own devices.
