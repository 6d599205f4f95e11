# Storage Repair Cascade

Draws data blocks and their parity groups in the order a failure can be repaired, and isolates the
knots where simple repair gets stuck.
