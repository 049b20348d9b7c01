# Contact support

1. Note the serial number on the back of the printer.

2. Save a diagnostic report from the printer app's Help menu.

3. Did you buy the printer less than two years ago?

   - **Yes:** Open a warranty claim, and attach the report. *Stop here.*

   - **No:** Book a paid repair, and bring the report. *Stop here.*
