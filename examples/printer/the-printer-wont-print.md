# The printer won't print

1. Is the printer's power light on?

   - **Yes:** *Continue with [step 2](#step-2).*

   - **No:**

     **1a.** **Warning:** Don't touch the cord if it's frayed or wet.\
     Push the power cord in firmly at both ends.

     **1b.** Press the power button.

     **1c.** Is the light on now?

     - **Yes:** *Continue with [step 2](#step-2).*

     - **No:** *Continue with [Contact support](contact-support.md).*

2. <a id="step-2"></a>Which system are you printing from?

   - **Windows:**

     **2a.** Open Settings > Printers & scanners, and select your printer.

     **2b.** Choose Open print queue, and then Cancel all. *Continue with [step 3](#step-3).*

   - **macOS:** Open Print Center, and delete every job. *Continue with [step 3](#step-3).*

3. <a id="step-3"></a>Print a test page.

4. What happened?

   - **It printed:** Your printer is working again. *Stop here.*

   - **The paper jammed:** *Continue with [step 5](#step-5).*

   - **Nothing:** *Continue with [Contact support](contact-support.md).*

5. <a id="step-5"></a>**Warning:** The rollers may be hot. Let the printer cool for ten minutes.\
   Open the rear door, and pull the paper out slowly.

6. Close the rear door. *Go back to [step 3](#step-3).*
