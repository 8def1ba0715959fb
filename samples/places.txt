# The photographs go across the center, where no join cuts them.
page              In Loving Memory
page@right        Order of Service
page@center       Portrait
facing            Her Life
page@inside-back  Directions
page              With Our Thanks
