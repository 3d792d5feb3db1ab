expect styled("straße é", :upper) == "STRASSE É"
expect styled("ΟΔΟΣ É", :lower) == "οδος é"
expect styled("\u{a0} a b\n", :trim) == "a b"
expect styled("  Ann-Marie\tLee", :first_word) == "Ann-Marie"

test "capitalizing changes only the first letter" {
  expect styled("élan mcDonald", :capitalize) == "Élan mcDonald"
  expect styled(" ¿qué?", :capitalize) == " ¿Qué?"
  expect styled("3rd", :capitalize) == "3rd"
  expect styled("?!", :capitalize) == "?!"
}

test "a letter with no capital of its own is spelled out" {
  expect styled("\u{fb01}nance", :capitalize) == "Finance"
  expect styled("\u{587} \u{1f0}", :title) == "Եւ J\u{30c}"
  expect styled("new \u{fb01}le", :camel) == "newFile"
}

test "a numeral that's a letter number counts as a letter, and other signs don't" {
  expect styled("二〇二四年", :pascal) == "二〇二四年"
  expect styled("Henry Ⅷ x²", :snake) == "henry_ⅷ_x"
  expect styled("ⅷ henry", :capitalize) == "Ⅷ henry"
  expect styled("〇a ½a", :title) == "〇a ½A"
  expect styled("Ⅷ's IDs〇", :kebab) == "ⅷs-i-ds〇"
}

test "an iota subscript stays one under a word's first capital" {
  style: Style = each(:capitalize, :title, :pascal)
  expect styled("\u{1ff4}", style) == "\u{38f}\u{345}"
  expect styled("\u{1fb7}", style) == "\u{391}\u{342}\u{345}"
  expect styled("a \u{1ff4}", :camel) == "a\u{38f}\u{345}"
  expect styled("\u{1ff4}", :upper) == "\u{38f}\u{399}"
}

test "a title has a capital after each space and hyphen" {
  expect styled("jean-luc's  (3rd) mcDonald\n\"élan\"", :title)
    == "Jean-Luc's  (3rd) McDonald\n\"Élan\""
}

test "a title has none after a slash or an apostrophe" {
  expect styled("ann/bob o'neil-smith", :title) == "Ann/bob O'neil-Smith"
}

test "a name is split into the same words however it's spelled" {
  name = each("parse HTTP reply", "parseHTTPReply", "ParseHttpReply", "_PARSE_HTTP--reply!")
  expect styled(name, :snake) == "parse_http_reply"
  expect styled(name, :kebab) == "parse-http-reply"
  expect styled(name, :camel) == "parseHttpReply"
  expect styled(name, :pascal) == "ParseHttpReply"
}

test "a titlecase letter begins a word, like any other capital" {
  expect styled("novi\u{1c5}ep", :snake) == "novi_\u{1c6}ep"
  expect styled("\u{1c5}EP", :kebab) == "\u{1c6}ep"
}

test "an apostrophe inside a word is dropped, and its two sides are one word" {
  expect styled("user's name", :snake) == "users_name"
  expect styled("doesn’t lose user's name", :camel) == "doesntLoseUsersName"
  expect styled("O'Neil", :snake) == "oneil" and styled("O'Neil", :pascal) == "Oneil"
  expect styled("O'NeilSmith", :snake) == "oneil_smith"
  expect styled("DON'T", :snake) == "dont"
  expect styled("rock'n'Roll 80's 5'10", :kebab) == "rocknroll-80s-510"
  expect styled("cafe\u{301}'sMenu", :snake) == "cafe\u{301}s_menu"
  expect styled("ΩΣ'Α", :snake) == "ωσα"
}

test "any other apostrophe ends a word, as does a soft hyphen or a joiner" {
  expect styled("say 'hi' now", :snake) == "say_hi_now"
  between = each("''", "' ", "-’", "‘", "'\u{301}", "-\u{301}'", "\u{ad}", "\u{200d}", "\u{2060}")
  expect styled("a{between}b", :snake) == "a_b"
}

test "capitals keep an s that no letter follows" {
  expect styled("userIDs", :snake) == "user_ids"
  expect styled("URLs list", :snake) == "urls_list"
  expect styled("IDs2Go URLs_old PDFs'", :kebab) == "ids2-go-urls-old-pdfs"
}

test "before any other lowercase letters, the last capital begins a word" {
  expect styled("URLIsValid", :snake) == "url_is_valid"
  expect styled("getIDsByName", :snake) == "get_i_ds_by_name"
  expect styled("aIs URLTo IDs中 IDs\u{301}", :snake) == "a_is_url_to_i_ds中_i_ds\u{301}"
}

test "digits and accents stay in their words" {
  expect styled("utf8Text v2", :snake) == "utf8_text_v2"
  expect styled("E\u{301}TE\u{301}Cafe\u{301}Noir", :kebab) == "e\u{301}te\u{301}-cafe\u{301}-noir"
  expect styled("नमस्ते दुनिया", :snake) == "नमस्ते_दुनिया"
}

test "a mark is dropped along with the character that it's on" {
  expect styled("I \u{2764}\u{fe0f} you", :snake) == "i_you"
  expect styled("\u{301}a -\u{301}b", :pascal) == "AB"
}

test "an empty value stays empty" { expect styled("", each(Style.all)) == "" }

test "transforms apply from first to last" {
  var budget = Budget.new(100)
  expect transformed("a b a", [:replace("a", "aa"), :style(:upper)], edit budget) == "AA B AA"
  expect transformed("a b a", [:style(:upper), :replace("a", "aa")], edit budget) == "A B A"
}

test "changing a name's style loses no letter or digit" (text: Text) {
  kept = text.bytes.filter(byte => byte.is_letter() or byte.is_digit())
  if not text.bytes.is_ascii() { return }
  style: Style = each(:snake, :kebab, :camel, :pascal)
  expect styled(text, style).replace("_", "").replace("-", "").lower_ascii().bytes
    == kept.lower_ascii()
}

test "the README's table of transformations" {
  expect styled("ann mcKay", :capitalize) == "Ann mcKay"
  expect styled("ann-marie mcKay", :title) == "Ann-Marie McKay"
  expect styled("userID list", :snake) == "user_id_list"
  expect styled("user_id list", :camel) == "userIdList"
}
