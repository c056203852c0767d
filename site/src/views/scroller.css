#scroller {
  position: absolute;
  inset: 0;
  display: flex;
  padding: 0 22px;
  overflow: auto hidden;
  scrollbar-color: #fff9 transparent;
}
