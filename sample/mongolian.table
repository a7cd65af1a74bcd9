# An illustrative table for traditional Mongolian. It leaves out the letters for foreign words and
# many variants, and simplifies others. An archive should write its own, to match its fonts.

letter a  U+1820
letter e  U+1821
letter i  U+1822
letter o  U+1823
letter u  U+1824
letter oe U+1825
letter ue U+1826
letter n  U+1828
letter ng U+1829
letter b  U+182A
letter p  U+182B
letter q  U+182C
letter g  U+182D
letter m  U+182E
letter l  U+182F
letter s  U+1830
letter sh U+1831
letter t  U+1832
letter d  U+1833
letter ch U+1834
letter j  U+1835
letter y  U+1836
letter r  U+1837

separator mvs   U+180E  # The vowel separator, before a detached a or e.
separator nnbsp U+202F  # The narrow space before a suffix.

mark fvs1 U+180B
mark fvs2 U+180C

group back  a o u
group front e oe ue
group vowel back front i
group consonant n ng b p q g m l s sh t d ch j y r
group neutral consonant i mvs  # What vowel harmony reaches across.

# Strokes that several letters share, and then those that only one has.
shapes crown tooth tail swash shin hook loop round bow bow_tail horns dot dots drop flap gap space
shapes b p m l s ch j y r

rule mvs                                   -> gap
rule nnbsp                                 -> space

# Vowels
rule a e at isolated after mvs             -> swash
rule a at isolated                         -> crown tail
rule e at isolated                         -> crown swash
rule a at initial                          -> crown tooth
rule e at initial                          -> crown
rule a e at medial                         -> tooth
rule a e at final after b p                -> swash
rule e at final after q g                  -> swash
rule a e at final                          -> tail
rule a e at final with fvs1                -> swash

rule i at isolated after nnbsp             -> hook
rule i at isolated                         -> crown hook
rule i at initial after nnbsp              -> shin
rule i at initial                          -> crown shin
rule i at medial after a e o u             -> shin shin
rule i at medial with none fvs2            -> shin
rule i at final                            -> hook

rule o u oe ue at isolated after nnbsp     -> round
rule o u oe ue at initial after nnbsp      -> loop
rule o u at isolated                       -> crown round
rule o u at initial                        -> crown loop
rule oe ue at isolated                     -> crown loop hook
rule oe ue at initial                      -> crown loop shin
rule oe ue at medial earlier none past consonant -> loop shin  # In the first syllable.
rule oe ue at medial with fvs1             -> loop shin
rule o u oe ue at medial                   -> loop
rule o u oe ue at final                    -> round

# An n has its dot only before a vowel, unless a mark says otherwise.
rule n at isolated initial                 -> crown dot
rule n at initial with fvs1                -> crown
rule n at medial before vowel              -> tooth dot
rule n at medial                           -> tooth
rule n at medial before vowel with fvs1    -> tooth
rule n at medial with fvs1                 -> tooth dot
rule n at final before mvs                 -> tail dot
rule n at final                            -> tail
rule ng at medial                          -> tooth bow
rule ng at final                           -> tooth bow_tail

# After i, a g that ends its syllable follows the word's vowel harmony. The nearest earlier vowel
# other than i decides, or else the nearest later one. With neither, it's a front-vowel word.
rule g at medial after i before consonant earlier back past neutral  -> tooth tooth
rule g at medial after i before consonant earlier front past neutral -> bow
rule g at medial after i before consonant later back past neutral    -> tooth tooth
rule g at medial after i before consonant                            -> bow
rule g at final after i before none nnbsp earlier back past neutral  -> tooth tail
rule g at final after i before none nnbsp                            -> bow_tail

# Beside a front vowel, q and g are the same bow.
rule q g at initial medial before front i  -> bow
rule q at isolated initial                 -> horns
rule g at isolated initial                 -> horns dots
rule g at medial before back               -> tooth tooth dots
rule g at medial after front               -> bow
rule g at medial with fvs2                 -> bow
rule q g at medial                         -> tooth tooth
rule g at final before mvs                 -> tooth tail dots
rule g at final after front                -> bow_tail
rule g at final with fvs2                  -> bow_tail
rule q g at final                          -> tooth tail

# Before a vowel, t and d look alike. Elsewhere, d looks like o and n.
rule d at initial after nnbsp              -> flap
rule t d at isolated initial               -> drop
rule t d at medial before vowel            -> flap
rule d at medial                           -> loop tooth
rule d at final                            -> loop tail
rule t at medial final                     -> drop

rule j at isolated initial                 -> shin
rule j                                     -> j
rule y at medial before i                  -> shin
rule y at initial medial with fvs1         -> shin
rule y at final                            -> hook
rule y                                     -> y

rule b                                     -> b
rule p                                     -> p
rule m                                     -> m
rule l                                     -> l
rule s                                     -> s
rule sh                                    -> s dots
rule ch                                    -> ch
rule r                                     -> r
