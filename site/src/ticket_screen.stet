// A ticket to print and pin to a sample, so that it's still known which version was knitted by the
// time that it's been washed and measured.
import icons { Icon }
import locale
import ../../share/invisible
import ../../src/panels
import ../../src/versions
import ./graded_versions { GradedFrom }
import ./layout { Heading, Shell }
import ./program_cards { ProgramCards }
import ./version_warning { VersionWarning }

const blanks: List<Text> = ["Knitted by", "Machine", "Measured width, cm", "Measured length, cm"]

view TicketScreen(id: Text, number: Int) at "/panels/{id}/versions/{number}" in Shell {
  live panel = await Server.panels.one(id)
  live version = await Server.versions.one(id, number)

  <Heading title="Knitting ticket" back="/panels/{id}" back_to={@panel.details.title()}>
    <button class="primary" on.click={Window.print()}><Icon name={icons.printer}/>"Print"</button>
  </Heading>
  <article class="card stack long-form ticket">
    <div class="row">
      <hgroup>
        <h2>{@panel.details.title()}</h2>
        <p>{@panel.details.yarn}</p>
      </hgroup>
      <strong class="end">"v{number}"</strong>
    </div>
    if number != @panel.current.number {
      <p class="alert warning">
        "This is an old version. The current one is {@panel.current.number}."
      </p>
    } else {
      <VersionWarning warning={@panel.warning}/>
    }
    <ProgramCards program={@version.program}/>
    <GradedFrom version={@version}/>
    <p class="muted">"Issued by {@version.author} on {locale.moment_date(@version.issued_at)}."</p>
    if not invisible.is_blank(@version.note) { <p class="note">{@version.note}</p> }
    <div class="blanks">
      for blank in blanks { <small>{blank}</small> }
    </div>
  </article>
}
