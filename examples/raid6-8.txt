# RAID 6's P and Q over GF(2^8), for 8 data disks.
  1   1   1   1   1   1   1   1
  1   2   4   8  16  32  64 128
