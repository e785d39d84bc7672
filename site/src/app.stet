import ./art/likeness { Likeness }
import ./rules/troupe { Crate, Hat, Prop, Puppet }

view Page() {
  <main class="row">
    for puppet in Puppet.all { <Likeness detail={:puppet(puppet)}/> }
    for prop in Prop.all { <Likeness detail={:prop(prop)}/> }
    for crate in Crate.all { <Likeness detail={:crate(crate)}/> }
    for hat in Hat.all { <Likeness detail={:hat(hat)}/> }
  </main>
}
