in section 2, strike (c) and redesignate (d) through (f) as (c) through (e)

# This is refused: the (d) of revision 0 is gone, though another paragraph now has that letter.
in section 2, strike (d)
