# degrees

A Stet package that builds graphs from lists of degrees, explains impossible lists, and shuffles graphs without changing any degree.
