# busrace

Compares bus plans over simulated days, without favoring the days that finish first.
