# The Earthquake Drum

A full-screen terminal program that follows one station's growing sample file.

    stet build
    tmp/main FILE
