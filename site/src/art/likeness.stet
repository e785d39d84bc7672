// A small picture of any detail, for the constable's line-ups and the encore's list of props.
import ../rules/troupe { Detail }
import ./crocodile { HatShape }
import ./props { CrateShape, PropShape }
import ./puppets { Body, Head }

pub view Likeness(detail: Detail) {
  <svg class="likeness inked" viewBox="-85 -85 170 170" aria-hidden="true" data-of={detail.title()}>
    match detail {
      :puppet(puppet) => {
        <g transform="translate(0 180)"><Body puppet={puppet}/></g>
        <g transform="translate(0 15)"><Head puppet={puppet} mood={:cheery}/></g>
      }
      :prop(prop) => <g transform="rotate({if prop == :boot { 180 } else { 20 }}) translate(-6 50)">
        <PropShape prop={prop}/>
      </g>
      :crate(crate) => <g transform="scale(1.15) translate(0 45)"><CrateShape crate={crate}/></g>
      :hat(hat) => <g transform="scale(1.25) translate(0 34)"><HatShape hat={hat}/></g>
    }
  </svg>
}
