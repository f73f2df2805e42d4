import ./screens/near_bank { NearBank }

view Page() {
  <div class="dark"><NearBank/></div>
}
