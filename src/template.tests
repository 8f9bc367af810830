fn filled(source: Str) -> Text? {
  ports = Map.of_pairs([(Endpoint { service: "db", port: "sql" }, 5000)])
  (try parse(source)).fill(Values { ports, scratch: "/scratch" })
}

test "each kind of placeholder is filled in" {
  expect filled(`postgres://{{db.sql}}/shop`) == "postgres://127.0.0.1:5000/shop"
  expect filled(`-p{{ db.sql.port }}{{db.dir}}`) == "-p5000/scratch/db"
}

test "other braces are left alone" {
  expect filled(`${HOME} {"a": {"port": {{db.sql.port}}}}`) == `${HOME} {"a": {"port": 5000}}`
  expect filled(`{{{{.State}}`) == `{{.State}}`
}

test "a malformed placeholder is refused" {
  expect parse(each(`{{db}}`, `{{db.sql`, `{{}}`, `{{db.sql.host}}`, `a{{`)) is none
}

test "any text can be written by doubling its pairs of braces" (pieces: List<(Text, Bool)>) {
  text = pieces.map(((piece, has_brace)) => if has_brace { piece + `{` } else { piece }).join("")
  expect filled(text.replace(`{{`, `{{{{`)) == text
}
