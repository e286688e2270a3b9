A bill to light the harbors.

Section 1. Duties
(a) The keeper shall tend each lamp, as defined in [section 2(d)].
(b) The keeper shall sound the horn, as defined in [section 2(c)].

Section 2. Definitions
(a) A "harbor" is a sheltered anchorage.
(b) A "keeper" is an officer of a harbor.
(c) A "horn" is a fog signal.
(d) A "lamp" is a light that can be seen at sea.
(e) "Dusk" is half an hour after sunset.
(f) "Dawn" is half an hour before sunrise.
