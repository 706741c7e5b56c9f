import ./views/map { VillageMap }

view Page() {
  <main><VillageMap/></main>
}
