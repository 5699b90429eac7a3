{
