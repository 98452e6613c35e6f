// Goes around the screens about one dryer.
import router
import ../../src/dryers
import ./layout { Shell }

pub view DryerFrame(id: Text, children: view()) at "/dryers/{id}" in Shell {
  live dryer = await Server.dryers.one(id)

  <title>{@dryer.name}</title>
  <main class="flow">
    <header>
      <h1>{@dryer.name}</h1>
      <nav class="segmented" aria-label="This dryer">
        <SectionLink href="/dryers/{id}" section="">"Readiness"</SectionLink>
        <SectionLink href="/dryers/{id}/checklist" section="checklist">"Checklist"</SectionLink>
        <SectionLink href="/dryers/{id}/history" section="history">"History"</SectionLink>
      </nav>
    </header>
    children()
  </main>
}

view SectionLink(section: Str, children: view(), ...a) {
  live is_current = (router.segments().get(2) else "") == section

  <a class="button" aria-current={if @is_current { "page" }} ...>
    children()
  </a>
}
