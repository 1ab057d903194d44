# inspect

Shows a file as bytes, code points and characters together, to expose invisible marks and broken
UTF-8.

    stet build
    tmp/main FILE
