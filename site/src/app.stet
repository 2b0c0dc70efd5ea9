import ./views/realm { Realm }

view Page() {
  <div class="court light">
    <header>
      <hgroup>
        <h1>"With the Queen’s Compliments"</h1>
        <p>"Display every present. Send back something worse."</p>
      </hgroup>
    </header>
    <main>
      <Realm queen={:you}/>
      <Realm queen={:rival}/>
    </main>
  </div>
}
