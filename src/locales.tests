import ./conventions { agreement }
import ./sample_jobs { env_of }

test "LC_ALL overrides the category, which overrides LANG" {
  var variables: List<(Text, Text)> = []
  expect sort_order(env_of(variables)) == Choice { meaning: :exact("C"), origin: "C (default)" }
  variables.push(("LANG", "de_DE.UTF-8"))
  expect sort_order(env_of(variables)).origin == "LANG=de_DE.UTF-8"
  variables.push(("LC_COLLATE", "sv_SE.UTF-8"))
  expect sort_order(env_of(variables))
    == Choice { meaning: :collation("sv_SE", "utf8"), origin: "LC_COLLATE=sv_SE.UTF-8" }
  variables.push(("LC_ALL", "POSIX"))
  expect sort_order(env_of(variables)) == Choice { meaning: :exact("C"), origin: "LC_ALL=POSIX" }
}

test "empty variables are ignored" {
  env = env_of([("LC_ALL", ""), ("LC_COLLATE", ""), ("LC_CTYPE", "C.UTF-8"), ("LANG", "de_DE")])
  expect sort_order(env).origin == "LANG=de_DE"
  expect text_encoding(env) == Choice { meaning: :exact("utf8"), origin: "LC_CTYPE=C.UTF-8" }
  expect text_encoding(env_of([("LANG", "")])).origin == "C (default)"
}

test "a category's variable affects only that category" {
  expect text_encoding(env_of([("LC_COLLATE", "de_DE.UTF-8")])).meaning == :exact("ascii")
  expect sort_order(env_of([("LC_CTYPE", "de_DE.UTF-8"), ("LANGUAGE", "de")])).meaning
    == :exact("C")
}

test "sort orders are compared by what they mean" {
  expect agreement(order_of("C"), order_of(each("POSIX", "C.UTF-8", "C.utf8"))) == :same
  expect agreement(order_of("de_DE"), order_of(each("de_DE.UTF-8", "de_DE@euro"))) == :unsure
  expect agreement(order_of("en_US.UTF-8"), order_of(each("C.UTF-8", "sv_SE.UTF-8"))) == :different
  expect agreement(order_of("sr_RS"), order_of("sr_RS@latin")) == :different
  expect agreement(order_of("/opt/locales/C.mine"), order_of("C")) == :unsure
}

// Names on one line read the same bytes as the same letters, and have the same rules for them.
const sorting_alike: List<List<Text>> = [
  ["C", "POSIX", "C.UTF-8"],
  ["de_DE"],
  ["de_DE@euro"],
  ["de_DE.UTF-8", "de_DE.utf8", "de_DE.UTF-8@euro"],
  ["de_DE.ISO-8859-1", "de_DE.latin1"],
  ["de_DE.ISO-8859-15", "de_DE.iso885915@euro"],
  ["ja_JP"],
  ["ja_JP.UTF-8"],
  ["ja_JP.EUC-JP", "ja_JP.eucjp"],
]

test "two locales only agree on order if they sort the same bytes alike" {
  (first, second) = (each(sorting_alike), each(sorting_alike))
  for given in first {
    for wanted in second {
      found = agreement(order_of(given), order_of(wanted))
      expect (found == :same) == (first == second)

      // Within one language, a step that converts the text would make them agree.
      expect (found == :different) == (first != second and given[0] != wanted[0])
    }
  }
}

test "encodings are compared by what they mean" {
  expect agreement(encoding_of("en_US.UTF-8"), encoding_of(each("C.utf8", "sr_RS.utf-8@latin")))
    == :same
  expect agreement(encoding_of("de_DE.ISO-8859-1"), encoding_of("en_US.latin1")) == :same
  expect agreement(encoding_of("C.UTF-8"), encoding_of(each("C", "de_DE.ISO-8859-1"))) == :different
}

test "a codeset's other names mean that codeset" {
  expect encoding_of(each("en_US.US-ASCII", "en_US.ANSI_X3.4-1968")) == encoding_of("POSIX")
  expect encoding_of(each("de_DE.latin1", "de_DE.8859-1")) == encoding_of("de_DE.ISO-8859-1")
  expect encoding_of(each("de_DE.latin9", "de_DE.8859-15")) == encoding_of("de_DE.ISO-8859-15")
  expect agreement(encoding_of("de_DE.latin1"), encoding_of("de_DE.latin9")) == :different
}

test "a path says nothing of its encoding" {
  expect agreement(encoding_of("/opt/locales/mine.UTF-8"), encoding_of("C.UTF-8")) == :unsure
}

test "a locale that names no codeset is only known to agree with itself" {
  expect agreement(encoding_of("en_US"), encoding_of("en_US")) == :same
  expect agreement(encoding_of("en_US"), encoding_of(each("en_US.UTF-8", "C", "de_DE"))) == :unsure
}
