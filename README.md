# keypad
Finds clinics and staff from the digits that a caller dials to spell their names.
