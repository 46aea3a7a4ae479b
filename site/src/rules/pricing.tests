test "a £4.18 portion with £1.20 of sides needs £21.52 for 70% after VAT" {
  terms = Terms { sides: 120, margin: 70, vat: 20 }
  expect terms.menu_price(418) == 2152
  expect terms.margin_at(2152, 418) == 700
  expect terms.margin_at(2151, 418) == 699
}

expect Terms { margin: 0, vat: 0 }.menu_price(418) == 418
expect Terms { margin: 65, vat: 20 }.menu_price(418) == 1434
expect Terms { vat: 0 }.margin_at(200, 300) == -500
