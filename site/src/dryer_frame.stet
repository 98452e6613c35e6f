// Goes around the screens about one dryer.
import router
import ../../src/dryers
import ./layout { Shell }

pub view DryerFrame(id: Text, children: view()) at "/dryers/{id}" in Shell {
  live dryer = await Server.dryers.one(id)
  live section = router.segments().get(2) else ""

  <title>{@dryer.name}</title>
  <main class="flow">
    <header>
      <h1>{@dryer.name}</h1>
      <nav class="segmented" aria-label="This dryer">
        <a
          class="button"
          href="/dryers/{id}/checklist"
          aria-current={if @section == "checklist" { "page" }}
        >
          "Checklist"
        </a>
      </nav>
    </header>
    children()
  </main>
}
