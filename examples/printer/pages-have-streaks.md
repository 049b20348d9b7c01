# Pages have streaks

1. <a id="step-1"></a>Run Maintenance > Clean print heads.

2. Are there still streaks?

   - **No:** Your printer is working again. *Stop here.*

   - **Fewer than before:** *Go back to [step 1](#step-1).*

   - **Just as many:** *Continue with [Contact support](contact-support.md).*
