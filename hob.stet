// A driver for several induction burners on one supply.

pub module
