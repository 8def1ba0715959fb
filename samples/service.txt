# The first and last pages are the covers.
page   In Loving Memory
page   Order of Service
page   Portrait
facing Her Life
page   Abide with Me
page   With Our Thanks
