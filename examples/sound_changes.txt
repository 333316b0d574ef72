Grammar
  file        = { ( &( <any> "=" ) definition | change ) NEWLINE } <end>
  definition  = CLASS "=" set
  change      = sequence ">" ( <if 1> "∅" | sequence ) [ "/" environment { "," environment } ]
  environment = [ sequence ] "_" [ sequence ]
  sequence    = element { element }
  element     = SEGMENT
              | CLASS
              | "#"
              | "+"
              | "*" SEGMENT
              | "(" sequence ")"
              | set
              | <shadowed> "+" SEGMENT
  set         = "{" SEGMENT { "," SEGMENT } "}"

How each rule can begin
  file          CLASS | SEGMENT | "#" | "+" | "*" | "(" | "{"  (or it reads nothing)
  definition    CLASS
  change        SEGMENT | CLASS | "#" | "+" | "*" | "(" | "{"
  environment   SEGMENT | CLASS | "#" | "+" | "*" | "(" | "{" | "_"
  sequence      SEGMENT | CLASS | "#" | "+" | "*" | "(" | "{"
  element       SEGMENT | CLASS | "#" | "+" | "*" | "(" | "{"
  set           "{"

Examples
  file          <empty>
                SEGMENT ">" "∅" NEWLINE  (see note 1)
                CLASS "=" "{" SEGMENT "}" NEWLINE
  definition    CLASS "=" "{" SEGMENT "}"
  change        SEGMENT ">" "∅"  (see note 1)
                SEGMENT ">" SEGMENT  (see note 1)
                SEGMENT ">" "∅" "/" "_"  (see note 1)
                SEGMENT ">" "∅" "/" "_" "," "_"  (see note 1)
  environment   "_"
                SEGMENT "_"
                "_" SEGMENT
  sequence      SEGMENT
                SEGMENT SEGMENT
  element       SEGMENT
                "#"
                "*" SEGMENT
                "(" SEGMENT ")"
                "{" SEGMENT "}"
  set           "{" SEGMENT "}"
                "{" SEGMENT "," SEGMENT "}"

Warnings
  line 98, in element: the alternative for "+" is never reached, because line 88 takes "+" first.

Notes
  1. line 60: whether `self.allow_deletion` is true.

Key
  a | b          a, or else b. The parser takes the first that fits
  [ a ]          a, or nothing
  { a }          a, as many times as it fits, or not at all
  &a             a has to come next, but isn't read here
  <any>          any one token
  <end>          the end of the input
  <if 1>         only if the answer to that note is yes
  <shadowed>     the parser never gets here, and a warning says why
