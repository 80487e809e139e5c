import ./helpers { survivors_of }

test "a character called max doesn't hide the function" {
  expect survivors_of("choose a from 1..3\nmax sees a\nask a\nmax: max(a, 2) > 2") == [[3]]
}

test "any word of the language that isn't reserved can name anything" {
  source = """
    choose VALUE from 1..4
    choose hue from CARD, blue
    WHO sees min(VALUE, 2)
    ask VALUE
    WHO: I still don't know the answer either
    narrator: WHO doesn't know VALUE and CARD = hue and VALUE < 4
    narrator: abs(VALUE) > 0 and prime (VALUE) and count(hue = CARD) = 1
    narrator: min(VALUE, 9) > 0 and max(VALUE, 0) > 0 and gcd(VALUE, 3) = 3
    """
  name = each(
    "abs prime min max gcd count has copies sum product still too either know knows sees wonders answer".words()
      .list()
  )
  expect survivors_of(source.replace(each("VALUE", "CARD", "WHO"), name)) == [[3, 0]]
}
