import ./samples { recovery_of }

fn labels(rule: Str, table_text: Str, line: Str, end: Str = "EOF") -> Text {
  lexer = Lexer(recovery_of("def rule(): {rule}"), Spellings(table_text), [end])
  lexer.read(line).1.map(token => token.label()).join(" ")
}

test "a token has its text, and its kind as the grammar writes it" {
  expect labels("expect('SEGMENT'), expect('vowel', 'V', '->')", "SEGMENT p\nvowel a\nV e", "pae->")
    == `SEGMENT:"p" "vowel":"a" "V":"e" "->":"->"`
}

test "a kind that's a name or a class has no quotes, however it's spelled" {
  rule = "expect(V), isinstance(peek(), Vowel) and advance()\nclass Vowel: pass"
  expect labels(rule, "V e\nVowel a", "ea") == `V:"e" Vowel:"a"`
}

test "texts with marks in them are found in the grammar" {
  expect labels(`expect('"\\', '<if>', '|', ':', '\t')`, "", "<if>\"\\\t")
    == `"<if>":"<if>" "\"\\":"\"\\" "\t":"\t"`
}

test "the table says which texts a name for a text stands for" {
  expect labels("assert peek().text == ARROW; advance()", "ARROW >", ">") == "ARROW:ARROW"
}

test "every unquoted kind that the table lacks is named, wherever the grammar prints it" {
  rule = """
    expect("SEGMENT", "STRESS"), item()
    def item():
        assert peek().kind == "NAME" and peek().text == "lang" and peek(1).kind != "TONE"
        advance()
    """
  expect labels(rule, "STRESS", "") fails MissingKinds { kinds: ["SEGMENT", "NAME", "TONE"] }
}

test "a line can only have a false end if the end has a text besides the line's own end" {
  (table_text, end, has_any) = each(
    ("", "EOF", false),
    (`EOF \n`, "EOF", false),
    ("EOF ;", "EOF", true),
    ("", "$", true),
    ("SIGN $", "$", false),
  )
  lexer = Lexer(recovery_of("def rule(): expect('a')"), Spellings(table_text), [end])
  expect lexer.has_false_ends() == has_any
}

test "a token of the end's kind is the end, unless the parser has another" {
  expect labels("expect('a')", `EOF \n`, "a") == `"a":"a"`
  expect labels("expect('a')", "", "$a$", end: "$") == `<end> "a":"a"`
  expect labels("expect('EOF'); assert peek() is None", `EOF \n`, "") == `EOF:"\n"`
}
