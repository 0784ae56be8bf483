Target    x^(-1/300), guessed as magic - bits(x) / 300, then one Newton step in 64 bits
Float     bfloat16: 1 sign, 8 exponent and 7 mantissa bits, bias 127
Inputs    all 32,512 positive normals
Range     0x3fb0 to 0x3fb2, around the estimate 0x3fb1
Tried     3 constants: 1 fully scored, 2 dropped
Winner    0x3fb0, worst error 3343.2187% at x = 3.1407739686032994e-38
Poorest   0x3fb0, worst error 3343.2187% at x = 3.1407739686032994e-38
Note      the winner is at the range's edge, so a larger --radius may do better
Note      without --refine, 0x3fb0 does better, at 3.2757%
Note      the winner is 100% or more off for some input, so don't use it

       ***         |    +       +              ***         |    +       +
     *   *         |      +        + +       *   *         |      +        + +
              ## ## @@@ +                             ## ## @@@ +
          ### ##### @@@@@@ ++                     ### ##### @@@@@@ ++
  **    + @@@@ @@@@ ***** ####            **    + @@@@ @@@@ ***** ####
   *  ++ @@@@ @@@@@ ****** #### :          *  ++ @@@@ @@@@@ ****** #### :
     == ### @@@@ ++++++ ==== *** *           == ### @@@@ ++++++ ==== *** *
 +  == ### @@@@@ ++++++ ===== *** *      +  == ### @@@@@ ++++++ ===== *** *
    = ++ #### %%%%% ++++++ :::: --          = ++ #### %%%%% ++++++ :::: --
    = ++ #### %%%%% ++++++ :::: --          = ++ #### %%%%% ++++++ :::: --
    * == ==== ===== ****** ==== --          * == ==== ===== ****** ==== --
    * == ==== ===== ****** ==== --          * == ==== ===== ****** ==== --
    == --- ----- :::::: ::::: --- #         == --- ----- :::::: ::::: --- #
     == --- ---- :::::: :::: --- #           == --- ---- :::::: :::: --- #
      :: :::: ##### ------ :::: :             :: :::: ##### ------ :::: :
        : :::: #### ----- ::::                  : :::: #### ----- ::::
          === ::::: ------ **                     === ::::: ------ **
              == :: --- *                             == :: --- *
              + +                                     + +
       ++     ++                               ++     ++

             winner 0x3fb0                          poorest 0x3fb0
