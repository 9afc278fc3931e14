import ./art/backdrop { Backdrop }
import ./art/furniture { Piece }
import ./art/mannequin { Mannequin }
import ./art/shop
import ./rules/displays { Display }
import ./rules/hold

view Page() {
  <main>
    <svg viewBox="0 0 {shop.width} {shop.height}" role="img" aria-label="The shop window">
      <Backdrop display={:tea}/>
      <shop.Stockroom/>
      for prop in Display.tea.props() key prop.kind { <Piece prop={prop}/> }
      <shop.Dresser hand={hold.hand}/>
      <Mannequin figure={hold.waiting(:left)} number={0}/>
      <shop.Shopfront/>
    </svg>
  </main>
}
