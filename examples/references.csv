phi,psi
65.2,27.2
-57.2,-56.7
-129.8,163.9
-130.2,135.9
-106.9,18.1
-153.3,167.3
-88.5,-4.2
-69.0,-36.9
-73.8,-28.0
-119.6,141.8
-57.5,-38.0
-174.1,165.2
-62.8,118.6
-101.9,31.0
-49.9,-38.6
-62.7,-54.8
-105.1,1.1
43.1,52.7
-64.2,-43.4
-118.7,1.4
-75.8,145.4
-64.3,-45.8
-110.5,129.7
-52.4,-51.7
-148.9,143.7
-125.2,150.9
-94.4,120.2
-58.2,-56.5
-91.9,113.5
-66.2,-45.3
-60.6,-46.1
-110.9,124.6
-57.6,-50.9
-57.8,143.8
-64.4,-44.1
78.0,17.3
-63.5,-27.1
-58.7,-33.4
-44.1,-28.1
-56.7,-44.1
-120.5,129.3
-71.9,-16.5
-69.5,111.0
-56.8,122.9
-115.5,162.8
-56.9,-40.5
-57.9,155.3
-96.3,-2.8
61.2,47.8
-69.0,-19.5
-61.3,-42.3
-54.8,-40.5
-73.6,119.7
-168.3,-175.1
-71.2,-43.1
-70.1,132.2
-89.5,-7.2
-65.9,-38.2
-67.7,149.8
-62.4,-36.8
-136.8,146.5
-109.8,173.1
60.6,21.9
-125.7,136.9
-97.4,-2.7
-60.8,-50.5
-95.8,119.0
-56.3,-46.8
-64.3,-44.6
-57.4,-55.5
-69.9,-35.4
-113.1,159.1
-64.4,-33.6
76.9,24.2
-69.3,-41.7
-87.7,-21.3
-60.9,-41.0
-85.6,117.1
-91.0,133.4
-70.1,126.1
-113.9,16.3
-70.9,-38.8
69.8,-0.6
-70.3,153.9
-121.2,157.4
-96.8,119.4
-59.5,149.3
-161.2,-178.1
-50.2,-40.9
-174.4,167.0
-61.8,-30.9
-142.6,153.0
-79.6,-37.0
-57.1,151.1
-69.1,175.0
-92.4,-17.6
-166.3,156.7
-64.6,-40.3
-110.7,127.5
-140.3,146.1
-91.2,118.4
-102.6,129.0
-78.1,123.7
-65.6,163.2
-108.6,-24.6
-97.7,132.8
-98.5,114.1
-41.8,141.6
-86.7,126.6
-51.7,156.0
-62.3,165.4
-107.0,164.4
-68.7,-44.1
-70.2,-41.3
-60.3,-44.2
-76.3,-32.6
-119.3,117.1
-128.0,152.6
-112.0,136.9
-59.5,163.5
-81.6,158.4
-64.1,136.1
-68.8,-32.5
-54.1,-46.7
70.9,-171.0
-116.4,21.1
-67.8,-46.5
-113.1,132.3
-73.3,164.4
-74.3,131.9
-55.0,152.1
-116.7,7.3
-74.5,135.0
-67.9,-37.5
-59.7,-45.0
-75.6,154.4
-56.2,-42.0
-68.4,-36.4
-57.5,133.3
-103.9,126.3
-62.7,-37.0
-133.2,154.0
-65.9,169.7
-150.2,166.7
-63.3,-45.8
-138.0,102.6
-67.9,112.7
62.6,0.7
-70.5,-45.8
-95.4,2.1
55.1,49.5
-57.1,176.0
-56.6,-44.5
-61.0,-40.2
-80.7,152.8
-59.5,-51.0
-65.6,-43.9
-60.2,-45.3
-61.5,-37.1
-88.0,3.9
-62.4,-31.4
-71.3,-27.2
-54.6,-34.8
-86.6,-15.8
-109.8,121.4
-76.5,135.1
177.6,-179.5
-135.5,174.0
-141.2,132.6
117.5,-171.4
-103.6,11.2
-45.2,-36.2
-53.2,-52.5
-88.4,85.0
-62.8,142.4
-84.1,-4.3
-75.3,150.8
-79.3,137.6
-71.9,-35.5
-65.5,-40.6
-51.7,-56.1
-137.0,109.7
-66.7,-39.6
-59.2,-40.8
-61.5,-35.3
-92.7,99.6
-92.5,146.4
-52.8,-39.0
-115.2,153.5
-69.7,-34.4
-79.9,-36.4
-136.1,145.3
-60.1,140.5
-129.2,115.7
-67.5,-41.0
-71.8,-42.2
-121.5,110.5
-87.1,137.3
-60.4,124.1
-61.9,-39.1
-132.4,138.5
83.2,5.4
-90.7,2.5
-70.7,132.0
-125.6,64.2
-91.1,-19.9
-97.6,150.7
-58.9,-47.4
-69.8,-39.8
-108.1,128.9
-74.7,119.7
-101.3,4.7
-120.4,149.8
-112.0,154.5
-124.5,149.6
-110.9,125.5
-142.6,113.3
-124.8,150.9
-68.5,145.4
-64.9,154.7
-63.4,-28.9
-102.6,7.1
-53.6,142.4
-57.4,-36.5
-69.7,-14.0
-120.8,51.9
-62.6,137.6
-47.4,-55.4
-67.1,-55.2
-127.2,119.2
-62.4,-39.6
-102.0,151.8
-124.6,31.1
-102.5,4.1
-61.6,-33.1
-45.6,158.0
-90.4,138.5
-94.9,-3.7
-154.7,144.5
-129.1,112.6
-55.1,-45.3
-59.1,-38.8
-141.5,127.2
72.2,29.1
-66.6,-47.3
-66.8,-28.8
-102.4,126.9
-69.9,-29.0
-61.6,-50.3
50.1,30.1
-96.7,146.4
-70.2,-24.8
-75.4,-61.2
-65.2,137.9
-136.5,130.7
-85.7,-17.1
-78.2,-44.4
-72.3,132.8
-89.0,79.7
-59.2,131.9
-82.3,96.6
-62.5,-37.1
-69.8,-32.6
-64.3,-43.3
-140.0,140.8
-88.8,93.8
-116.2,36.9
-141.4,142.4
-62.4,-33.0
-105.9,154.4
-63.9,-40.1
-91.8,125.9
-120.1,157.5
-98.5,4.2
-62.9,-61.8
-69.9,140.9
-52.9,-66.2
-147.6,134.8
-64.6,-48.5
-83.8,151.4
-141.7,140.2
62.3,20.2
-93.4,112.2
-110.3,132.8
-135.6,128.7
71.7,19.1
-117.0,109.4
-83.9,-22.4
-68.2,-48.8
-132.6,23.5
-88.2,165.3
-143.9,159.8
-55.0,126.8
-124.7,142.4
-61.0,-6.5
-107.3,-7.5
-59.9,-50.0
-68.8,-43.3
-114.2,78.8
-55.0,-45.0
-58.7,145.4
-77.5,96.6
-77.3,129.8
-66.2,-43.2
-58.6,-53.7
-76.7,147.4
-133.3,136.1
-61.1,140.5
-58.8,-56.4
-67.4,-42.4
-79.2,135.9
-69.6,-33.0
-83.7,-3.2
-85.7,111.9
-117.3,127.9
-63.1,-42.3
-62.2,-47.7
-73.6,-26.4
-58.7,-49.3
-130.0,142.6
70.1,40.8
-94.8,159.2
-58.2,-37.5
-60.0,-53.0
-68.6,146.5
-65.0,157.5
-69.7,-42.6
-56.8,-43.9
-63.5,151.0
-143.9,120.8
-113.2,127.5
67.0,27.6
-61.7,-52.1
86.4,0.9
-149.8,-176.7
-63.4,160.0
-53.1,-46.7
-56.2,121.4
-64.5,-63.6
-136.6,144.8
-75.6,-48.9
-56.6,-61.3
-83.1,-17.7
-76.2,-40.8
-81.0,148.4
-117.4,124.4
-59.2,-41.5
-106.6,15.1
-80.6,175.0
-127.2,149.7
60.4,31.1
-135.1,155.6
-66.5,154.4
-113.0,131.6
-69.3,134.0
-142.8,125.3
-129.2,160.4
-69.9,-35.6
-62.3,-35.1
-110.9,-0.3
-69.0,-40.9
-51.7,-33.2
65.0,22.8
-58.3,-40.7
-72.3,-18.4
-113.5,125.9
-61.1,-50.7
-59.9,-38.6
-63.2,-36.0
-113.3,121.7
-116.7,14.6
-61.2,140.8
-72.0,162.7
-135.7,135.5
-47.0,-50.7
-72.6,145.5
-80.4,145.3
-112.3,146.3
-71.1,100.8
-57.0,-34.5
-110.7,128.5
-61.5,-47.0
-122.5,111.7
-62.5,-44.6
-99.9,118.4
-51.7,-49.0
-47.6,117.6
-109.4,115.8
-64.0,-35.3
-68.2,-44.4
-68.5,88.8
-65.6,-34.5
55.2,29.7
-56.6,-43.6
61.0,177.7
-58.8,145.0
-85.8,3.1
-99.6,152.6
-65.4,-44.7
-86.2,160.4
81.9,174.9
-66.5,-25.9
-93.8,153.5
-127.3,53.3
-58.3,-44.6
-57.2,119.8
-65.4,143.2
-53.8,-46.3
65.8,24.7
-133.9,119.0
-85.3,17.1
-110.8,44.4
-63.9,-35.6
-60.8,-31.7
-100.7,166.9
-54.1,-50.3
-126.0,166.9
-66.4,150.3
-68.0,150.1
-114.6,147.9
-51.8,-41.2
-129.5,128.6
-25.8,120.1
-64.1,-38.1
-135.0,121.9
-67.6,-26.4
172.0,179.8
-72.8,-38.7
-65.6,-43.4
-101.4,-7.9
-60.5,-36.3
-132.2,146.6
-90.9,0.7
-137.5,146.1
-61.2,-44.4
-66.4,-26.4
62.4,24.1
-62.7,143.4
-71.7,-41.0
-88.4,118.9
-56.7,169.9
-100.7,66.0
-81.6,143.4
-61.2,-57.4
-73.8,167.3
-63.7,-43.4
-54.9,-39.8
61.1,173.7
-91.3,89.4
-70.1,148.5
-71.4,168.5
-64.4,150.9
-71.6,-40.5
-172.8,-171.4
-78.4,159.1
-58.3,-51.6
-129.8,127.8
-79.3,149.3
-76.6,124.3
-63.9,127.9
-115.6,132.1
-140.0,140.9
-65.8,-27.4
-49.6,137.2
-65.0,134.4
-97.3,109.2
-65.1,-48.3
-90.7,-25.5
-64.6,-43.2
-56.0,-62.0
-62.6,-47.3
-124.9,145.6
-115.7,3.3
-63.1,-41.2
-64.3,-26.5
64.5,41.6
-170.5,155.8
71.9,23.8
-134.5,124.4
-58.0,150.7
-64.8,150.5
-104.6,151.2
-60.6,-36.8
-79.5,132.1
-163.6,-179.2
-125.2,134.7
-78.0,-43.3
-85.8,138.7
-66.8,-42.7
-61.9,-51.8
-127.5,117.1
-96.0,12.0
-64.0,-26.9
-92.1,-24.4
-116.0,121.1
-56.2,-56.9
-58.1,133.6
-111.1,-9.0
-62.1,-62.6
-58.9,-44.0
-109.7,177.7
-57.8,-49.7
-110.7,85.3
-134.4,-177.0
-68.5,160.5
-117.8,123.4
-146.5,143.1
-138.0,150.8
-69.8,-21.3
-72.4,-27.9
-101.9,141.6
-81.3,-21.1
-103.3,70.4
-147.6,141.1
-61.8,168.6
-60.3,-49.0
-55.8,-65.9
-116.5,119.1
-69.5,-50.6
-66.9,-35.2
-62.5,-43.0
-58.1,-32.1
-118.6,109.8
-70.0,141.8
-66.0,-38.1
-66.1,-17.5
57.1,27.2
-73.1,-12.3
-75.6,-37.4
-95.5,-25.7
-119.5,83.1
-76.8,144.8
-82.6,87.8
-89.1,2.6
-59.8,-26.3
-111.6,137.9
-56.7,-47.2
-66.9,152.5
72.5,26.4
-137.6,169.0
-66.8,155.4
-148.1,149.7
-81.9,176.0
-72.5,-16.4
-103.2,166.8
-136.2,141.0
-64.6,-29.7
-122.1,134.4
-73.6,122.8
-88.9,92.0
-142.7,154.1
-76.4,121.4
-67.1,-43.0
-95.4,132.7
-57.3,131.7
-67.5,145.1
-131.1,156.4
-118.6,101.7
-71.6,-42.4
-139.3,133.7
-48.8,142.5
-58.7,-33.7
-91.3,-1.3
-63.4,-38.2
-114.1,153.0
-95.8,-25.5
-117.8,146.9
-141.4,166.0
-65.4,-47.6
-58.1,-32.8
-156.4,139.6
-69.0,-40.4
-60.5,-48.7
-95.5,0.1
-54.8,-46.7
-69.4,122.7
-59.8,-44.8
-73.4,-38.0
-100.1,136.2
-145.6,165.6
-57.5,149.6
-113.0,110.1
83.9,159.6
-79.3,132.1
-119.5,109.6
-84.4,-23.8
-56.4,131.2
-59.0,-47.5
-56.0,-43.8
-84.2,-18.0
-87.6,-11.1
-72.7,-0.8
-60.8,-40.3
-64.0,-45.2
-62.9,-39.7
-67.3,124.4
-52.2,-45.4
-82.8,-37.3
-65.9,-48.2
-145.7,161.5
-83.7,133.9
-67.7,-31.8
-119.5,128.8
-100.3,-9.5
-57.9,-64.8
-131.3,139.1
-116.2,121.6
-100.2,4.2
-132.9,-179.2
-69.4,148.5
-60.1,-51.4
-51.3,-44.9
-57.2,-49.1
-136.7,164.6
-63.4,-37.7
-83.0,-39.5
-58.8,-49.0
-56.6,-44.4
-70.8,-37.1
-56.1,-53.2
-66.9,166.7
-118.1,126.0
58.1,37.6
54.7,62.0
-55.5,-42.3
-133.2,119.1
-86.9,-24.4
-68.6,-42.4
-111.7,147.0
-63.8,-43.0
-112.9,24.7
-75.7,-35.7
-76.9,-18.5
-125.5,153.4
-61.3,-54.5
-74.9,145.8
-96.6,121.8
-76.6,-36.1
-80.6,127.9
-62.3,-41.5
-90.8,-5.9
-85.1,139.3
87.5,149.3
-153.8,143.3
-74.0,170.1
-78.4,-36.4
-56.8,-51.6
-65.9,146.5
-75.2,-44.2
-139.4,141.4
-129.1,105.5
-94.4,-14.2
-56.3,-43.3
-141.8,143.4
-84.1,152.9
-102.9,127.8
-86.6,-19.8
-70.9,151.3
-135.8,137.0
-54.7,-47.1
-142.1,155.6
-56.5,-32.7
-126.8,157.4
-94.6,140.3
-176.2,159.7
-72.0,-39.2
-108.3,124.9
-54.5,-49.0
-86.8,127.1
-124.3,114.0
62.2,2.1
-85.3,-1.5
-109.5,0.1
-73.1,-21.4
-73.1,-38.0
-63.2,-47.1
-156.2,95.6
-122.2,126.6
-61.7,141.2
-98.0,162.8
-52.0,126.3
-91.5,-8.9
-73.8,-40.0
-60.9,-43.1
-73.6,-23.1
-95.2,110.2
-118.8,124.9
-81.8,135.3
-156.5,160.2
-60.3,169.3
-87.4,140.4
-78.7,151.5
-60.0,-34.5
-100.5,-14.9
-62.0,-51.3
-79.8,2.6
-112.5,103.1
-107.8,0.7
-63.8,-23.6
-92.5,153.4
-69.1,-42.4
-140.4,166.2
-64.7,-33.0
-119.0,29.3
-129.7,137.4
-117.9,109.4
54.1,34.7
-38.9,132.0
-64.8,-45.1
-60.6,-59.5
-129.8,159.7
-63.5,-36.3
67.8,22.7
-68.2,118.9
-75.6,-37.3
-113.8,133.7
-68.0,-33.0
-144.1,167.5
-114.1,101.7
-77.0,-50.0
-69.3,-35.6
-73.8,146.0
-99.4,-13.0
-60.7,-49.4
-70.4,-46.0
-116.6,139.0
-69.6,143.2
-100.4,142.4
-116.8,155.2
-70.5,164.1
-64.5,-46.8
-62.0,-27.0
-60.9,-51.0
-122.3,149.6
-177.3,177.2
-59.0,150.7
-43.4,-48.8
-126.4,131.6
-61.1,-17.7
-46.4,-59.5
-64.0,-36.5
-71.4,-35.4
-74.8,145.4
-85.9,-6.6
-84.9,-14.8
114.5,141.3
-132.3,170.5
-76.1,-36.3
-118.8,126.4
-62.2,152.8
-111.2,130.9
-62.3,-48.4
-68.6,14.4
-93.7,-178.6
-69.9,148.7
-73.7,135.2
-66.7,-21.7
-135.1,118.3
-57.2,-51.7
50.4,34.1
-50.7,136.8
54.6,45.2
-73.2,-23.5
-62.9,-38.5
-57.5,134.4
-61.9,-58.1
-102.3,4.1
-144.2,110.6
-53.6,-50.2
-81.9,-20.3
-87.8,110.3
-83.6,142.1
-67.2,-178.3
-82.8,147.5
70.0,24.0
-51.7,146.5
-62.9,-39.5
-69.8,-29.3
-73.2,139.0
-106.9,128.2
-116.9,152.1
-107.6,114.9
-65.1,-41.9
-77.3,140.0
-134.5,158.7
-116.0,125.6
65.8,22.1
-109.8,123.1
-54.0,-59.6
-134.4,115.0
-137.5,169.8
-147.5,63.9
-109.4,13.3
-60.0,-57.7
-74.7,-25.3
-84.6,134.7
-77.8,-29.7
-68.1,140.2
-48.2,-36.0
-57.1,-34.8
-70.8,125.5
-70.5,141.1
-32.9,138.0
-130.3,131.6
-77.3,159.8
-69.2,-51.9
-110.8,113.4
-113.7,126.1
-79.8,-33.8
-109.3,38.0
-114.9,167.2
-66.8,157.2
-88.6,-12.7
-52.4,-54.7
-87.3,-7.5
-60.8,-45.5
-59.5,165.7
-66.4,-53.1
-118.7,158.6
-55.4,-48.2
-129.2,158.1
-52.3,121.6
63.7,30.0
-51.8,-40.5
-61.8,-47.8
-69.7,-22.9
-58.5,-31.7
-70.0,-42.2
-134.4,142.8
-60.3,-48.4
-78.0,-42.1
-94.1,6.9
-71.0,-28.6
-127.2,155.2
-77.0,-42.1
-62.8,176.2
-66.7,-31.8
-79.9,-33.8
-56.0,-47.9
-66.0,-41.1
-62.5,-49.0
-71.7,168.3
-78.8,137.4
-56.3,-40.2
-83.9,-16.2
-67.5,-30.6
-73.7,135.6
-64.8,-44.4
-84.8,123.5
-108.7,11.2
-57.4,-54.0
-105.2,139.7
-66.2,-33.1
49.4,48.6
-92.8,-2.0
-133.5,143.1
-45.4,142.4
-107.9,116.2
-67.9,-38.4
-89.5,130.5
-77.5,139.7
-160.9,179.4
-141.4,93.2
-53.6,-52.8
-67.3,-45.5
-106.3,144.9
51.2,38.2
-111.9,142.1
-98.4,10.8
-105.7,141.0
-68.2,121.9
-64.6,-44.0
-63.4,-17.8
-90.6,-0.7
-84.7,-21.9
-81.4,-7.6
-56.3,-59.6
-137.9,135.4
-117.1,153.6
-88.0,-172.9
-96.9,131.1
-62.8,156.5
-117.5,135.1
-53.0,151.5
60.6,31.8
-77.7,-30.2
-87.6,13.3
-52.8,137.8
-62.7,135.2
-58.8,-54.6
-64.9,136.0
-57.7,-53.4
-66.4,141.2
-58.5,-42.1
-78.9,-18.9
-164.2,171.2
-127.4,144.2
-47.5,-33.8
-62.2,-40.6
-69.8,-43.3
-122.4,127.2
-167.0,126.0
-85.8,-0.4
-114.3,122.1
-58.2,134.9
-58.2,-47.7
176.9,-179.4
-75.4,-11.4
-66.4,-39.6
-163.7,141.5
-82.6,128.2
-80.1,-30.3
-56.5,124.8
-54.0,80.0
-134.6,142.0
-69.2,-40.9
-65.2,-36.7
-151.2,-177.6
-50.1,139.3
-85.2,124.8
-96.5,147.3
-134.0,150.2
-136.3,137.7
-155.2,166.6
-55.5,-42.3
-98.7,135.4
-58.8,-31.6
-60.8,-34.4
-65.3,124.8
-110.9,114.4
-73.3,146.9
-98.4,106.7
-139.0,144.3
-65.6,-39.2
-127.2,142.5
-99.3,3.4
60.8,37.5
-56.2,-42.8
-78.1,-27.3
-65.5,-50.0
-64.2,-40.7
-82.0,-8.2
-94.7,2.7
-66.7,-19.8
61.2,35.2
-108.7,125.9
-179.7,176.6
-64.8,-31.3
-71.4,-28.5
-112.4,139.6
-62.9,155.2
-96.0,127.5
-82.7,128.0
-114.9,158.5
-104.8,153.2
-100.7,11.1
-116.9,40.6
-63.6,-41.5
-60.0,-52.6
-93.7,115.9
66.5,21.5
-91.8,133.1
-111.8,23.5
-117.7,124.3
-59.8,-41.7
-53.0,155.6
-52.7,-65.6
-72.2,-41.9
-70.6,-18.0
-131.7,140.0
-107.7,136.1
-69.7,-37.1
-60.0,-45.2
-63.1,-48.9
-60.6,126.9
-144.3,165.7
73.5,161.1
-68.1,76.5
64.0,45.3
-76.3,-22.3
-61.5,-38.6
-60.2,-23.9
-156.1,146.3
-102.0,130.0
-105.7,125.1
54.0,49.1
-77.7,-7.0
-105.0,114.7
-71.7,-42.7
-120.4,144.5
-120.8,171.9
-50.9,149.8
-103.0,8.7
-46.1,158.4
-159.6,102.6
-73.5,127.2
-85.2,134.2
-67.9,-36.1
-65.6,-51.0
-58.7,-56.5
-76.0,138.1
-121.0,160.5
-89.9,145.6
-78.7,148.7
-65.9,-39.5
-67.9,148.9
-66.7,-34.0
-127.3,150.9
-144.0,144.1
-129.1,10.1
-92.6,-18.0
-148.6,166.2
-175.8,152.8
-67.2,-50.7
-61.3,-57.7
-116.9,83.3
-54.8,-46.2
70.8,-171.7
-62.2,-49.9
-58.8,-55.9
-122.4,129.2
-145.0,134.4
-65.9,-39.2
-107.1,8.0
-139.3,129.1
-159.1,-173.4
-66.5,133.7
-65.7,-51.1
-59.9,-51.8
-67.8,-38.0
-50.8,134.6
-80.2,150.9
-59.5,120.1
-66.3,-31.6
-109.9,171.2
-126.6,103.0
-59.8,-34.0
-61.2,-42.7
-62.1,129.4
-135.5,136.0
-96.8,4.8
-129.2,137.8
-63.2,-51.1
-70.8,124.0
-69.0,-44.1
-69.1,-172.6
71.8,20.0
-74.3,-30.8
-105.8,134.8
58.3,35.2
-112.7,96.9
-63.8,-45.2
-124.0,138.2
-72.6,-30.1
-171.9,-178.5
-145.9,152.5
-67.9,127.1
-95.3,-19.3
-152.3,150.2
-60.4,-51.1
-61.1,-19.3
-131.8,129.5
-71.2,-39.1
-62.3,-44.3
-63.6,138.5
70.7,18.6
-85.9,-13.7
-52.6,141.5
-73.5,-32.0
-130.1,151.8
-64.1,-36.0
-59.6,-40.6
-68.6,-9.2
-61.5,-53.0
-69.0,129.1
-82.2,135.0
-59.0,134.8
-63.5,-46.7
-78.6,171.2
-66.1,-26.1
-64.0,-49.3
-113.4,148.1
-68.9,135.9
-59.4,-40.9
-69.0,-39.5
72.3,26.8
-114.3,116.5
-110.6,147.2
-54.4,143.0
-92.4,67.4
-177.2,173.3
-99.1,140.4
-59.7,-49.8
-56.5,-34.3
-109.3,38.7
-93.0,7.4
-59.7,-39.4
-89.9,64.2
71.0,34.8
-81.0,-41.7
-74.6,124.2
-91.2,148.7
-69.8,132.6
-64.3,140.7
-97.7,-23.3
-73.1,159.4
-62.6,140.6
-61.8,-44.4
-63.6,-40.8
-96.5,76.7
-146.1,164.4
-42.0,142.4
-66.6,-35.5
-51.9,-41.8
-71.2,-23.1
-83.2,-5.7
-67.5,-15.2
-94.9,-15.8
-51.4,-49.6
-101.4,152.3
-121.7,132.4
-85.6,117.6
-110.5,159.0
-118.8,176.6
-55.7,-42.8
-110.1,56.5
-60.6,-46.5
-100.0,1.3
-106.0,123.4
-84.9,146.6
-72.5,137.0
96.1,-173.9
-66.6,-47.7
88.5,-173.8
-67.6,-25.6
-100.4,-0.6
-63.0,-42.3
-103.8,127.6
-130.2,129.3
-62.7,-42.6
-65.5,-40.1
-54.3,-57.7
-84.3,117.8
-79.9,163.4
-93.6,2.8
-59.5,-57.3
-82.8,157.7
-122.8,158.3
-58.2,-56.2
-66.1,-52.2
-41.7,-57.2
-121.2,139.5
-69.1,132.9
-73.2,-27.7
-71.8,-43.5
-66.5,-42.1
-91.3,152.2
-101.2,9.4
-85.4,-20.6
-65.4,-44.3
-67.3,-31.8
-57.9,-48.7
-105.7,79.1
-70.3,145.8
-115.7,118.9
-104.0,132.6
-103.4,131.9
-54.3,152.8
-120.4,116.3
-88.3,150.6
-132.6,113.5
-99.0,110.1
-53.5,-40.8
-73.0,155.3
-93.7,122.5
-71.1,-37.1
-68.7,-46.7
-93.8,-8.1
-116.7,93.3
-96.9,126.9
-68.9,104.5
-96.4,139.7
-174.5,143.9
79.0,142.6
-70.4,-34.7
-61.5,-43.8
-58.0,140.2
-66.0,-38.7
55.6,38.1
-81.9,143.9
-49.0,-53.9
-56.1,109.1
-61.9,-50.7
-64.9,-50.2
-70.0,-39.0
-117.2,106.6
-66.2,-35.6
69.2,23.2
-95.3,-3.6
-127.9,130.2
-70.7,-54.5
-65.5,-56.4
-59.6,140.7
-55.4,-48.3
-145.8,141.1
-60.3,-42.2
-58.5,147.7
-69.8,-46.9
-69.1,117.6
-80.4,-24.8
-79.4,-28.6
-60.9,-44.6
-117.2,103.4
-67.6,-43.8
-98.5,137.5
-122.2,153.1
-77.8,138.5
-102.4,-10.2
-69.8,103.2
-72.1,-35.3
-63.4,-36.8
-91.1,-1.3
-119.8,125.0
-67.9,-27.4
-67.8,-57.8
-61.8,-32.1
-66.7,147.7
-94.3,0.3
-53.2,148.6
-57.8,-40.1
-101.0,15.7
-125.1,150.6
-97.8,103.0
-65.9,-46.9
-88.8,140.8
-88.3,-34.8
-53.7,-64.5
-70.9,-50.6
-66.2,-45.9
-110.8,151.5
-69.8,158.6
-66.2,-36.1
-103.8,11.2
-122.7,136.5
-80.1,124.5
-126.7,125.1
-61.6,-24.2
-100.5,2.1
-65.7,-41.4
-72.9,140.7
-59.1,-42.9
-68.2,-33.4
-56.4,-48.9
-161.7,-171.5
-82.5,161.0
-64.2,-46.0
-60.0,135.8
-64.4,-48.1
-157.2,173.6
-103.2,117.1
-106.8,100.9
-82.3,154.3
-66.4,149.9
-121.7,167.7
-63.8,-43.7
-59.9,-37.4
-74.4,-44.4
-106.8,170.3
48.6,-170.6
-114.9,136.6
-58.5,-45.5
-70.8,109.1
-118.6,169.0
-66.5,-33.7
-73.3,148.0
-60.3,-36.2
-66.8,122.4
-122.2,163.3
-166.7,175.7
-76.6,-42.3
-95.7,147.7
58.7,29.3
-141.5,127.2
-70.1,-40.4
-57.4,159.5
55.1,43.5
-67.3,-29.4
-110.0,152.9
-61.8,-35.3
-133.9,146.6
-59.8,-33.8
-117.7,152.7
-97.9,146.0
-125.5,162.3
-69.6,-36.8
-76.3,-25.5
-87.9,144.8
-75.8,145.6
-65.8,-38.1
-149.8,147.5
-54.4,-53.5
-129.9,168.1
-58.8,-46.5
-134.7,-171.2
-65.4,-42.4
-74.1,59.0
-63.7,-37.3
-84.3,-14.3
-68.6,-31.8
-75.1,-30.4
-145.7,162.9
-156.9,161.1
-70.2,124.4
-64.0,-54.7
-140.8,131.6
-121.0,158.4
-76.7,55.3
-65.3,-39.7
-78.4,124.7
-102.6,148.5
-62.6,166.0
-64.0,-32.7
-68.9,-31.5
-91.8,110.5
-55.7,-52.5
-58.8,150.1
-119.8,13.3
-64.0,-37.6
-81.3,145.7
-111.3,157.6
-113.8,124.7
-128.0,141.2
-62.8,165.1
-61.7,-62.3
-63.5,-28.6
-62.8,-34.1
-103.2,112.2
-65.2,-40.3
-121.2,126.6
-69.1,-50.7
82.8,12.2
-67.0,147.3
-56.7,145.3
-95.6,-5.7
-122.2,120.8
-67.9,-43.3
60.1,40.6
-125.7,144.4
-132.8,-178.8
-56.6,-39.6
-52.2,131.2
-142.1,76.4
-113.7,10.4
-65.1,-49.7
-70.7,144.2
-92.8,132.9
-78.7,141.9
-61.6,172.9
-61.4,-44.2
-80.2,153.9
-64.6,-61.9
-66.8,-40.7
-58.9,146.2
-63.4,-47.2
-66.1,135.7
104.7,165.1
-70.5,154.0
-50.4,-50.3
-62.2,-30.8
-120.5,147.7
-65.3,-35.0
-72.1,-45.7
-125.7,149.3
-58.3,-45.0
-125.3,146.1
-124.9,136.9
-103.4,124.4
-64.8,-29.7
-87.1,152.1
-60.2,-37.8
-64.6,-21.9
-62.8,-48.8
-68.0,-22.4
-116.8,131.2
-64.2,-9.1
-105.1,114.6
-76.5,-32.1
63.9,27.4
-136.6,76.7
-51.8,-50.1
-110.6,119.9
-90.0,0.2
-82.3,135.9
-79.5,151.9
-121.3,176.8
-69.3,154.1
-68.7,159.2
-66.8,-39.3
-54.8,-40.6
-125.9,177.0
69.5,20.9
-68.9,135.6
-71.8,-30.6
-55.9,-41.5
-87.7,13.7
-60.6,-29.8
-68.1,-31.2
-61.1,-43.7
74.1,11.7
-62.4,-39.9
-85.6,140.8
-106.7,123.2
-124.1,138.7
-66.3,-43.6
-66.5,131.7
-123.1,128.7
-118.0,137.8
-144.4,158.0
-57.7,-50.4
-61.6,133.4
-69.9,-32.0
75.4,178.2
-50.2,115.5
-71.7,157.7
-58.8,-60.0
-91.1,-7.9
-67.7,-42.9
-60.2,-1.8
-61.7,131.1
-52.9,-34.5
-110.4,173.9
-61.4,167.2
-59.3,-40.8
-138.8,148.4
-61.9,166.2
-68.8,146.7
-64.0,-39.0
-63.0,-42.3
-157.6,173.3
-110.0,127.0
-52.4,-49.5
-62.9,-46.2
-92.7,-14.7
-62.2,143.8
-91.3,127.2
-129.8,125.7
-90.9,-11.1
69.8,172.5
-66.7,-53.5
-68.0,-31.9
-61.1,-44.3
-103.0,106.2
-62.9,-41.6
-84.0,114.2
-60.3,-50.3
-104.6,130.6
-116.1,139.7
-72.0,-2.6
-119.1,146.5
-76.4,-32.7
-88.0,155.1
-56.2,-46.4
-63.0,122.9
-86.7,4.7
-76.8,126.3
-97.3,17.8
-55.9,-40.3
67.6,25.8
-143.6,168.4
-125.4,137.5
-64.2,-32.3
-49.5,-48.7
-97.0,3.8
-62.3,-28.4
-63.7,111.5
52.9,39.4
-59.3,-51.1
-115.9,154.4
-65.9,-38.2
-90.4,124.9
-82.4,-8.5
-51.6,120.7
-66.3,-44.1
-71.9,112.1
-87.8,143.3
-83.2,-8.6
-69.0,-32.9
-91.9,19.9
-54.5,-43.9
-108.3,-13.0
-69.5,139.9
-47.0,148.2
-65.7,-33.0
56.4,55.7
-156.2,-179.6
-59.1,-39.9
-169.7,171.2
-107.7,74.3
-137.7,161.4
-161.8,179.6
-121.6,126.9
-69.4,145.1
-174.9,177.3
-118.5,121.2
-71.4,-44.9
-135.7,115.2
-51.8,-53.7
-104.5,140.4
-131.6,135.1
-44.4,147.4
-55.2,-52.4
-61.4,-36.9
-69.6,-32.2
-68.8,-28.8
-67.5,137.9
-94.0,5.5
63.2,157.6
-71.7,-23.9
-108.7,113.4
-59.2,-45.6
-70.8,-30.6
-151.2,147.3
-61.1,-36.6
-75.9,144.1
-78.1,168.3
-50.9,-47.3
-57.2,-54.0
-63.6,-16.3
-67.7,-44.1
-99.1,142.6
-85.7,-9.0
-64.7,-41.6
-57.4,-36.9
66.5,38.9
-61.8,-37.9
-163.4,142.3
-74.4,142.4
-69.7,-51.7
-111.8,105.2
-71.7,-46.9
-54.6,143.2
-82.4,-14.1
-71.1,-33.3
-59.2,-32.4
55.4,52.0
-75.5,16.4
-74.7,124.0
-129.3,117.1
104.6,-167.6
-70.7,146.0
-118.8,-4.8
-62.3,-35.9
-74.7,-26.7
-131.4,-176.8
-76.7,4.2
-64.3,-43.4
-119.4,123.6
-91.7,-26.5
-91.8,162.3
-128.7,145.6
-86.0,154.6
58.1,46.4
-48.7,117.5
-87.5,10.2
-62.5,133.1
-98.8,-3.4
-68.3,-39.8
-129.0,160.7
-90.3,87.8
-72.1,-48.2
-60.8,140.1
-70.1,-47.9
-71.3,135.3
-111.7,1.8
-45.6,123.3
-132.2,126.4
-149.2,174.6
-69.3,-39.3
-127.5,128.2
-109.4,0.5
-121.6,130.1
-117.3,12.6
-116.2,150.2
-61.3,-37.1
-154.7,168.7
-111.1,110.2
-117.5,92.0
-75.3,131.9
-66.6,152.7
-113.5,118.7
-75.9,-42.9
-102.1,134.5
-176.0,-170.4
-68.2,-46.2
-58.2,-45.0
-122.6,166.1
-51.9,-39.2
-162.1,-163.5
-59.6,-45.0
-64.3,-51.3
-81.6,-45.5
-62.8,169.6
62.3,16.2
161.1,-175.4
-67.5,126.3
-60.0,-50.2
-60.6,-30.7
-53.6,-41.6
-81.5,-9.6
-85.2,-14.8
87.1,4.8
-70.2,-33.2
-91.6,8.8
-138.0,136.2
-64.4,-42.4
-67.4,-31.0
-52.4,-52.3
-136.5,136.1
-56.2,-51.6
-116.0,86.5
-108.2,133.3
-94.7,137.2
-109.9,28.6
-151.0,162.3
64.9,34.1
76.3,145.2
106.7,179.2
-65.4,-48.1
-141.8,149.4
-122.5,120.2
-63.4,142.7
-130.5,177.9
-90.0,-16.6
-132.9,124.1
-64.2,158.8
-69.7,-59.1
-69.7,143.2
-59.7,-39.6
65.5,15.0
-61.6,-31.9
-69.8,123.3
-113.8,75.7
-62.1,-26.0
-72.8,133.6
-58.7,169.3
-90.6,7.1
-72.5,113.9
-56.0,-47.1
61.6,19.5
-90.2,103.5
-42.9,-53.0
-109.6,149.3
-93.4,130.9
-58.0,-48.6
-49.9,-50.5
-141.7,148.9
-130.9,179.1
-64.6,-42.2
-106.5,91.6
-59.8,149.8
-64.3,-37.8
-65.5,156.6
-52.8,149.9
-60.0,-47.1
-76.6,165.0
-73.9,150.1
-125.9,136.4
-62.5,-44.8
-59.1,-31.6
-64.3,-44.3
-71.9,-32.3
-118.5,165.5
-106.3,133.4
-120.4,101.2
-61.1,-48.9
-72.5,-57.4
-56.9,145.1
-65.0,115.2
-55.8,-41.4
-70.3,-46.6
-73.2,-17.0
-131.7,141.6
-147.4,141.0
-120.4,173.3
-77.3,-11.4
-84.0,157.1
-69.8,-36.1
-130.0,107.1
-56.4,-25.7
-104.1,49.3
-147.0,152.7
-95.4,-8.1
-68.8,-36.7
-48.8,-49.8
-64.7,-37.9
-89.8,-16.9
-79.6,137.0
73.7,168.2
-91.5,-4.5
-54.0,-40.2
-76.0,153.3
-73.5,-35.4
-48.9,-62.2
-54.9,-54.1
-100.1,5.6
-68.0,-43.3
-142.6,139.5
-109.7,135.1
-125.9,130.8
-131.4,-174.1
-103.2,104.8
-61.9,137.3
-68.7,-36.8
-51.8,-36.5
-65.1,-42.8
-57.1,-47.7
-109.2,144.6
-63.4,157.8
-107.6,2.9
-58.5,-44.4
62.9,25.7
-71.1,131.1
-126.4,175.4
-57.5,-38.4
-150.6,138.9
-99.7,30.2
-69.6,-32.7
-39.5,155.2
-103.6,135.2
-113.4,120.5
-115.2,156.6
-113.4,139.7
-57.6,-39.6
75.8,153.5
-104.5,96.6
-63.2,-45.9
-66.8,164.2
-56.5,120.5
-74.9,122.6
-86.9,4.6
-55.8,-40.1
-62.3,-46.5
-71.9,-51.6
-60.1,-52.6
-115.7,129.5
-59.6,-46.0
-129.8,147.9
-69.2,-33.3
-74.1,-38.2
-67.0,-27.4
-73.0,129.1
-128.5,147.0
-53.6,-50.3
57.0,31.2
-120.4,142.3
-104.4,99.9
-55.8,-41.3
-86.8,-14.0
-51.8,126.2
-67.9,-45.0
-61.3,-36.3
-69.8,-44.0
-88.5,-8.5
-75.8,152.4
-131.0,140.8
-102.0,131.4
-128.0,143.6
-99.2,31.9
-62.5,-34.5
-83.9,173.4
-60.9,-56.4
-70.0,-43.7
-71.1,143.5
-77.9,125.3
-58.7,-45.4
-71.1,-35.4
-59.0,-50.9
-62.6,132.0
-52.7,-48.4
-120.3,169.3
-91.0,162.7
-58.6,148.2
-103.5,98.0
-63.1,-15.0
-100.1,137.5
-78.4,128.3
64.9,7.9
-91.9,-24.2
75.9,2.7
-64.1,-32.8
-124.1,118.6
-52.9,-50.4
53.2,55.6
-61.2,-45.9
-49.3,-49.3
27.2,56.9
-128.0,95.2
-62.2,-58.2
-107.4,6.4
-143.2,152.4
-95.7,1.7
49.8,54.5
-77.7,13.4
-106.9,113.9
-51.3,-40.6
-59.3,-52.5
-112.0,23.7
55.0,53.8
-98.2,-7.9
-55.9,145.5
-88.2,-14.0
-72.6,-30.5
-69.2,-41.2
-62.6,140.4
-138.9,65.9
-61.2,-26.9
-55.2,131.4
-54.3,129.3
-103.1,-6.5
-113.5,152.8
-66.6,174.0
-60.6,157.4
-116.6,-3.3
-40.7,-59.9
-58.8,138.2
-70.5,-36.9
78.0,149.9
-57.2,135.2
-98.1,3.2
-110.4,136.7
54.4,27.6
62.7,39.4
-96.1,8.3
-124.1,140.6
-132.9,131.9
-123.2,140.0
-56.8,-47.1
-50.5,-53.0
-58.5,-43.8
-102.6,129.1
-60.6,-26.6
-51.8,-29.5
-74.4,-2.7
110.6,-139.2
-68.4,139.7
-87.0,-33.5
-52.0,-41.1
-66.3,-54.2
-105.8,137.3
-75.7,-26.8
-41.4,-52.8
-124.6,168.4
-68.9,-39.6
-119.6,172.0
-78.8,145.0
-77.4,137.6
-111.3,164.9
-152.3,145.7
-113.8,111.7
-74.6,160.5
-71.8,-19.9
-63.3,-40.9
-74.5,128.9
-92.1,120.1
-54.2,-57.8
-138.2,162.7
-134.1,154.4
-66.7,-29.0
-53.3,164.3
-64.9,-50.8
-115.6,145.6
-61.0,146.8
-66.3,-36.7
-66.0,-46.1
-56.6,-52.6
69.6,36.3
-59.1,-44.0
-65.0,-42.3
101.4,-159.6
-82.6,-14.4
-104.4,139.5
-65.4,-35.6
-50.9,127.9
-62.2,-3.1
-62.6,-43.5
-64.5,-39.3
-126.8,152.8
74.0,4.7
-73.7,-36.7
-114.7,70.3
-63.3,149.7
-105.0,154.8
-76.2,-21.6
-49.4,-56.6
-101.6,6.6
-127.9,154.9
-116.6,116.9
-74.8,-36.7
-70.6,-53.2
-65.6,-34.5
-95.2,156.9
-87.4,-25.9
-59.5,137.5
-67.1,-34.4
-135.2,154.2
-80.1,-21.4
-52.9,125.6
-137.2,166.2
-66.3,-32.0
-84.5,-12.3
-54.0,-38.1
74.7,24.6
-49.1,-58.3
-87.2,116.7
-129.6,142.8
-62.7,-45.2
-121.1,178.1
-117.3,134.4
-45.6,-48.5
-84.5,53.4
-60.0,-44.1
-74.4,-21.4
-58.2,-48.0
-131.8,154.4
-71.4,124.6
-129.5,77.5
-111.4,114.8
-129.8,132.6
64.1,37.5
-149.7,142.2
-78.5,-37.5
-66.8,-51.9
-107.3,117.5
-146.9,131.7
-73.6,160.6
-69.4,161.3
-87.9,140.4
-126.0,115.0
-75.0,136.9
-65.7,-41.8
-54.5,-50.2
-59.2,118.5
-101.1,6.4
-58.8,-42.1
-71.0,145.7
-104.7,129.0
-119.6,132.8
-70.3,138.3
-92.6,-30.2
-117.1,139.0
-86.8,-21.3
-72.4,119.4
-67.1,-46.3
-84.7,171.7
-95.3,5.3
-58.8,-57.9
-128.2,168.4
-112.2,134.5
-96.5,-12.0
-72.9,-26.1
-86.4,105.5
-94.1,0.1
-55.2,-29.8
-63.2,144.8
-63.5,-51.0
-60.4,-38.9
-124.6,131.5
61.4,166.4
-63.1,-39.5
-66.2,-39.4
-95.4,117.7
175.9,164.4
-52.1,-38.2
-114.7,115.3
-125.3,133.3
-95.3,136.3
-110.9,87.2
-75.0,123.6
-66.7,-35.6
-70.9,-34.0
-82.0,111.9
-162.9,161.2
-79.8,-7.2
-63.9,-35.2
-69.9,-40.7
-86.4,18.3
-78.0,139.0
-118.9,30.9
-135.0,120.0
-96.3,137.2
-79.0,140.8
-116.1,162.1
-113.4,-1.4
-95.4,118.4
-64.6,-39.9
-101.9,5.2
54.0,43.0
-63.2,129.0
-73.6,123.3
-63.1,-37.2
-134.2,127.6
-122.2,132.0
-57.3,-45.3
-75.4,-20.0
-122.5,124.0
-123.0,130.0
-63.9,-37.7
-147.2,134.2
-62.4,-32.0
-63.1,-36.3
-53.2,-39.4
-66.4,-54.0
-49.4,-55.0
-131.9,153.6
-72.8,-47.1
-54.3,-43.0
-79.6,152.5
-66.9,-45.2
62.2,32.5
-122.8,68.7
-130.9,130.7
96.7,-178.0
-63.0,-52.4
-72.8,-36.4
-63.6,-32.8
-72.3,-25.2
-61.4,-44.3
-72.2,127.6
-64.0,-30.2
-105.4,130.2
-111.3,115.5
-57.1,-45.1
-62.4,151.8
-93.1,149.5
-61.3,-44.9
-72.3,-34.2
-56.4,-44.7
-56.5,139.0
-63.9,-39.8
-73.2,-38.1
94.2,-179.4
116.5,-170.6
72.2,135.6
-90.7,-10.0
-62.4,-50.9
-64.1,-42.5
80.1,11.7
-82.6,-6.4
-116.5,128.1
77.3,-157.5
-60.3,-48.4
67.2,25.3
-75.7,-31.8
-87.3,-5.7
-52.2,124.1
-100.4,5.2
-72.2,-38.7
-89.9,-19.8
-71.4,-42.3
-143.1,152.5
-129.2,134.8
62.8,26.2
-63.0,-46.2
-131.8,40.7
-55.3,-40.4
-46.4,147.0
-66.8,153.4
-107.9,95.7
79.8,13.1
-61.1,-35.7
71.4,4.4
-122.2,134.2
-63.9,-48.6
-60.5,159.8
-71.3,-35.0
-86.5,145.6
-83.3,-22.8
-127.1,42.8
-78.9,-47.4
-57.1,144.1
-68.5,-39.8
-86.4,163.8
-71.7,-27.6
-66.4,128.9
-67.0,-37.6
69.2,35.7
-56.5,-45.4
-138.5,110.9
-101.3,138.3
-144.4,137.5
-65.2,-34.3
-62.3,-40.1
85.7,176.8
-63.2,-30.0
-77.0,-28.5
-97.8,152.0
-179.4,140.7
-59.2,-37.8
-97.9,14.4
-120.8,127.9
-103.3,127.8
-58.4,-39.5
56.4,19.8
-64.7,-50.9
64.5,34.0
-65.6,-31.1
-79.3,-15.6
-51.2,-48.2
-98.5,12.1
-69.6,-47.4
92.1,176.6
-75.1,155.1
-77.7,-40.7
-72.2,-41.9
-105.7,138.5
-136.0,151.1
-107.0,19.0
-96.7,-7.0
-115.7,159.3
-66.8,133.6
-68.2,-28.4
-55.5,-47.3
82.0,160.4
-77.0,-13.5
-64.8,-48.1
-96.0,131.9
-79.0,132.9
-107.2,136.3
-131.5,114.3
-73.9,-39.9
-71.3,143.5
-115.9,5.8
-66.9,-22.9
-46.4,141.0
-102.5,129.2
-93.2,21.0
-71.4,-43.8
-52.9,-54.1
-60.6,-46.9
-61.3,130.1
-63.4,174.8
157.8,-172.8
-58.1,-52.8
-71.7,138.2
-69.2,156.0
-111.7,147.5
-100.5,163.5
-99.3,129.0
-61.7,-40.2
-60.5,133.1
-63.1,152.3
-80.2,-5.5
-57.8,-42.1
-75.2,-7.9
-63.2,-42.0
-55.7,-36.9
-43.1,151.9
-47.0,-42.7
-139.2,129.1
-156.5,129.3
-107.9,32.8
73.5,-175.7
-54.2,-42.9
-58.5,-39.8
-67.3,-30.7
-97.1,39.4
-78.8,-31.9
-58.6,-37.5
-109.6,9.5
-67.2,-47.0
-157.4,137.3
-129.2,168.9
-94.9,8.7
-65.6,-34.6
-71.5,164.4
-60.5,-28.3
-46.6,-45.7
-97.8,92.9
-134.4,117.4
-76.3,-31.5
-64.5,-32.1
-105.7,129.4
-66.8,-18.3
-76.5,-36.7
-70.1,-44.5
-83.9,-27.9
-64.8,-31.5
-84.1,-8.2
-101.8,112.7
-63.2,129.7
-73.4,160.6
-137.5,107.7
-103.6,114.7
-159.0,174.6
-60.8,129.9
-44.7,-34.2
-62.9,-34.6
-55.2,114.3
-146.3,131.7
-70.1,-36.7
59.1,36.3
-71.1,26.5
-89.6,138.9
-82.3,-0.8
-99.6,129.6
-59.4,164.9
-75.0,131.0
-61.1,-50.9
-114.6,152.0
-85.7,-9.9
-132.3,146.5
-59.0,-51.5
-137.7,-173.8
-70.2,-48.0
56.1,46.6
-53.7,-45.3
-67.2,110.3
-115.0,95.8
-79.9,-28.3
-60.3,-55.4
-117.3,133.4
-104.1,18.2
-95.0,115.7
-55.5,-38.8
-120.4,132.7
-94.1,106.1
-78.6,128.6
-55.1,-43.6
-106.3,127.4
-121.9,117.0
-67.3,120.2
-54.3,-47.3
-126.6,168.3
-112.9,81.9
-74.8,-31.7
-138.3,107.6
-66.7,-54.0
-63.0,-39.7
-69.1,139.8
81.3,-167.5
-63.4,133.1
-63.8,-35.4
-78.1,-6.8
-53.8,-30.7
-100.9,119.2
-65.3,-35.8
-63.6,132.9
-76.0,-35.1
-54.7,-57.3
-85.2,114.5
-143.2,166.4
-103.1,135.3
-96.7,15.3
-83.0,70.5
-57.5,-43.0
-160.1,141.7
-122.7,140.0
-91.5,18.9
-77.3,160.5
-63.5,-58.5
-93.5,66.7
-69.9,141.8
-63.2,-49.8
-66.8,-32.6
-89.8,158.4
-103.7,158.3
-62.4,-51.2
-75.3,-11.4
95.8,-163.3
-126.8,144.9
-73.3,-38.5
-94.0,138.5
-54.6,-50.0
-70.4,-36.6
-117.9,9.1
-128.9,128.9
-121.3,125.2
-64.5,129.2
-55.2,-40.5
-73.1,137.7
-71.4,-34.5
-63.1,157.6
-64.7,149.3
-58.3,149.6
-118.7,167.5
56.5,36.8
-149.7,131.6
-124.7,112.4
-119.7,133.0
-54.4,140.3
-80.6,149.3
-62.3,-30.0
-140.3,71.1
-54.2,-36.1
-61.7,-40.9
-65.0,138.4
-119.8,19.7
-53.5,-59.7
-57.7,-46.4
-111.0,104.9
-117.7,129.4
-135.4,80.7
-139.0,124.4
70.6,21.9
-55.6,-51.5
-121.4,146.9
-49.9,-39.1
-58.7,128.9
-78.1,128.8
-57.7,-39.9
-63.8,-29.1
-67.3,-51.1
-86.0,133.2
-74.0,-31.9
-62.4,-48.9
-47.7,-41.2
-141.9,166.7
-90.0,146.3
-55.8,129.2
-54.3,-40.2
-53.9,114.0
-59.4,-38.8
-68.9,-53.4
100.8,-174.3
-67.1,151.6
-65.7,-32.4
-72.3,-26.0
-64.6,-38.8
-153.2,140.1
-63.0,142.8
-77.7,135.7
-132.2,169.6
-127.8,129.4
-76.2,143.6
-66.0,136.6
81.3,-174.4
-106.5,24.6
-57.6,-55.0
-104.7,6.4
-52.8,-31.9
-133.2,141.5
-67.5,11.3
83.3,-170.3
-74.8,-20.0
-94.5,-21.4
-64.7,-31.6
-64.9,-39.7
-59.8,-41.6
-118.6,143.1
-109.5,71.5
-73.0,150.3
-60.7,-52.5
-76.0,144.7
179.9,173.7
-60.9,-34.6
-71.9,144.6
-79.8,-19.9
-72.3,-45.2
-92.4,5.3
-66.2,-50.7
-98.8,-22.4
-97.9,8.8
-57.6,-51.7
-66.2,-50.9
-125.8,107.5
-52.9,-42.8
-59.1,152.1
-101.5,8.1
-141.1,128.3
-130.4,135.4
-58.0,138.5
-61.2,-40.6
-87.9,150.5
-55.3,-53.2
-76.4,171.8
-70.2,102.9
-129.9,20.4
-94.1,62.2
-69.7,-43.3
-61.3,-44.8
-95.8,-12.2
-66.8,-29.2
-70.0,-38.2
60.0,26.0
-72.5,-41.7
-64.3,-32.8
-110.4,30.1
-88.5,-2.8
110.9,-178.0
-116.5,86.2
-67.2,145.7
-63.5,124.4
-97.2,140.4
-177.4,145.3
-128.1,158.4
-59.2,150.1
-73.4,140.3
-129.6,138.4
-48.7,-59.0
-55.2,-46.1
-68.9,-40.5
-68.6,132.5
-87.1,-2.5
-63.9,147.3
-130.6,137.0
-120.8,5.7
-55.3,-43.7
55.2,22.5
-103.6,126.8
-49.1,-47.3
73.3,-2.8
176.6,179.9
-57.6,-42.2
-97.7,1.1
-80.3,-11.0
-63.9,-34.9
-121.7,127.9
-58.4,-47.9
-69.9,130.9
-112.1,134.2
-62.2,-61.0
-125.9,138.1
-97.1,-22.2
-51.0,-44.4
-58.8,-49.3
-131.2,39.3
-140.8,141.0
-96.9,4.3
-76.2,151.3
-93.5,-12.5
-100.7,117.7
-64.3,141.7
-124.3,143.6
-63.3,-48.1
-88.0,-1.2
-74.2,-10.9
-78.0,132.1
54.7,52.2
-75.7,139.3
-84.8,36.3
-65.0,-47.4
-137.6,126.3
-130.4,147.2
56.0,23.5
-89.8,51.5
-68.3,-32.6
-85.6,146.3
-108.1,115.4
-86.1,134.5
-62.1,-27.4
-62.7,160.5
-124.4,170.9
-79.5,-15.9
-68.1,134.5
-59.7,-38.7
-84.8,125.1
-60.7,-43.2
-68.8,-23.5
-61.2,-40.4
-91.1,8.8
-71.1,-34.8
-60.6,-32.9
-74.5,159.2
-114.6,113.4
-134.2,137.7
-54.3,-55.8
-104.9,166.7
-74.8,-30.0
-62.1,-43.7
-58.2,-39.8
-104.6,1.1
-54.3,141.3
-116.2,12.8
-34.1,134.8
-73.8,-23.1
-55.8,-45.2
-126.6,109.1
-129.4,146.2
-55.1,-53.3
-64.6,-33.4
-71.1,-38.8
-66.3,-35.2
-155.6,154.4
-72.2,-17.3
76.9,-174.0
-91.2,59.5
68.9,24.4
-58.9,-53.2
-71.1,127.2
-61.5,143.6
96.2,-170.6
-67.9,-37.5
-52.5,148.9
58.9,46.0
-161.1,151.7
-126.3,59.5
-67.2,-33.1
-99.9,148.5
-95.6,127.4
-66.7,123.8
-82.3,159.0
-101.4,140.7
-61.2,135.4
-139.8,150.7
-60.7,-34.0
-103.8,-10.4
-141.7,159.5
-121.7,149.8
-68.1,-50.4
-137.5,146.1
95.2,-161.5
-151.3,117.6
-119.2,125.5
-59.7,144.1
-64.3,164.3
-58.0,122.1
-62.5,-42.4
-131.5,140.0
-146.1,138.3
-97.4,153.6
-70.1,153.8
-136.3,132.3
-100.9,140.7
-51.9,161.0
-75.7,-28.2
-65.3,-42.8
-66.2,116.1
-138.9,131.5
-60.0,-30.2
-67.6,-30.1
178.9,179.0
-105.6,2.9
-62.2,-39.9
-94.7,50.3
-75.6,-25.5
-64.0,-39.7
-57.3,-43.2
-71.8,125.9
-68.5,-37.6
-118.4,150.4
-99.3,122.0
-130.7,124.1
-69.9,140.1
72.7,158.5
-132.5,160.2
-75.9,-13.6
-117.2,142.8
-67.3,-31.4
-48.3,-62.3
-78.1,-29.8
-57.8,-42.6
-124.4,162.3
-58.8,-32.3
-135.8,115.6
-69.4,-43.3
-143.3,157.1
-131.5,118.6
-64.0,139.8
-64.0,-52.6
-64.0,-53.1
-131.4,155.4
-58.5,129.9
-59.1,-37.0
-98.2,-1.5
-58.3,171.8
-62.0,-37.8
-100.6,138.3
-59.8,-36.3
-54.1,-52.3
-63.4,-35.4
-73.5,-39.2
-65.3,-39.8
-133.7,117.1
-161.6,164.4
-58.8,-40.5
-88.5,-9.0
-60.3,-36.0
-67.0,137.3
-68.9,-35.9
-69.0,-57.9
58.9,19.8
-155.6,142.4
63.6,39.8
-64.0,-36.7
-56.9,-62.0
-64.9,-48.2
-55.9,-38.8
-74.4,138.1
-64.4,-42.4
64.1,22.5
-153.2,152.8
-67.8,-27.7
-103.8,-7.3
-89.1,175.6
-76.1,141.6
-59.7,-40.9
-63.5,152.3
-59.0,152.6
75.2,162.7
-57.9,-61.8
-120.3,131.3
-81.1,-9.5
-109.1,163.1
-99.6,-7.6
-86.2,154.5
-70.8,148.7
-110.8,141.3
-60.5,118.0
-63.0,-46.1
56.9,39.7
-76.2,-32.8
-64.6,162.1
-67.3,153.9
-75.1,-20.1
-90.0,135.2
-69.6,-35.7
-125.4,108.5
-133.3,116.9
179.0,157.9
-104.1,65.8
-65.6,-34.5
-67.1,-29.2
-55.7,-42.7
-67.5,163.2
-128.2,136.5
-58.4,-36.8
-73.0,-38.9
-65.6,145.6
-67.0,-27.4
-55.6,-21.9
-68.4,-29.6
-64.8,-34.4
-125.3,138.0
-58.9,145.7
-73.5,-28.1
-157.6,133.1
-68.2,147.2
-101.0,2.0
-60.1,118.9
-101.0,8.7
-130.7,140.3
68.6,34.9
-73.3,-11.9
-66.9,150.5
-64.1,130.9
-75.3,149.7
-55.6,-47.9
-69.8,-45.0
-63.3,-52.2
-128.4,150.9
-58.9,-45.7
-97.4,135.3
-65.7,-30.3
-86.2,145.5
-73.1,139.1
-63.7,-35.9
-74.1,154.9
-53.4,-47.7
-81.1,-11.4
-116.9,117.1
-151.9,122.1
-63.9,-37.4
-139.7,130.0
-69.0,-42.5
-113.8,145.8
-83.7,-23.5
-81.6,-36.4
-62.9,-52.1
-93.5,-7.4
-125.1,135.5
-105.4,20.1
-169.0,-167.6
-63.6,-42.2
-70.9,144.1
-63.9,131.1
-98.6,132.9
-55.2,-40.6
-66.5,-49.4
103.8,164.0
-63.0,-34.7
-66.4,-43.1
-102.2,-17.3
-77.8,155.5
-70.1,115.6
-60.9,-58.9
-61.9,173.6
-155.2,155.6
-137.3,164.7
-71.6,-46.7
-89.8,14.7
92.0,-169.5
-61.7,151.2
-139.0,142.1
-79.2,152.7
-140.1,161.4
-99.9,-4.7
-107.0,16.3
-86.7,-12.7
-66.1,149.3
47.1,66.6
-133.6,-177.6
-66.5,-32.5
-124.3,125.5
-125.5,164.3
-66.3,-37.4
-89.6,-4.6
-83.2,164.9
-56.5,-41.0
-79.8,127.7
-68.1,-41.5
-169.4,147.2
-103.1,5.5
-52.4,-51.8
-68.4,-44.9
-124.2,168.9
-76.8,142.1
-93.3,153.9
-58.0,-50.5
-151.1,142.6
-103.0,125.4
-83.7,-28.0
-79.2,155.1
-47.0,-50.7
-84.2,8.6
-55.4,-45.5
-84.6,150.9
-77.9,-32.2
-57.9,-49.3
51.6,38.4
-45.5,126.2
-64.6,-42.6
-119.7,123.0
-58.2,-41.2
-65.3,-31.4
-102.5,163.4
-107.4,-2.8
-56.3,-49.5
-41.1,103.9
-63.9,141.1
-65.0,-36.0
-57.2,-36.4
-76.9,163.4
-58.1,-47.5
-74.0,150.9
-74.0,-2.0
-67.3,-42.0
-54.8,-57.5
-117.8,14.3
-59.0,-47.8
-71.3,3.3
-119.0,122.1
-80.0,-22.9
-62.0,169.9
-129.3,137.5
-62.2,107.3
-62.7,-39.6
-77.4,-12.3
-72.1,154.5
-114.5,124.8
-116.5,160.4
-51.4,-47.8
-102.0,143.7
-62.2,-52.5
-170.8,165.3
-166.1,163.5
-51.6,-45.6
-87.6,3.1
-71.7,-26.8
-70.8,129.2
-65.6,120.8
-50.6,-59.7
67.3,42.6
-103.6,112.0
-56.7,-48.2
-80.9,135.9
-58.6,0.9
-108.0,120.0
-139.7,45.6
-82.6,-18.0
-78.8,-10.9
-137.5,66.4
-122.0,113.9
-59.8,-23.4
-130.3,137.8
-70.1,-39.9
-79.7,174.2
-106.1,138.8
-131.6,155.7
-138.2,132.7
-74.9,145.6
-113.8,10.5
-59.1,-47.9
-57.7,-48.6
-72.4,-35.9
-131.0,141.0
-60.3,-28.3
-76.3,-40.6
-65.8,-54.8
-54.5,-32.8
-52.8,-52.5
-75.2,-36.4
-69.3,-47.6
-61.4,-37.9
-58.6,162.0
-61.9,-45.6
-62.9,-37.3
67.5,5.8
-133.2,148.1
-50.2,-49.7
-110.6,116.8
-103.9,24.6
57.9,19.9
-145.0,108.0
-57.3,131.6
-44.3,-51.6
-63.0,149.3
46.4,58.4
-74.5,-42.2
-66.9,-173.9
-67.2,-29.8
63.0,21.3
-65.1,-42.6
-79.0,-12.5
-63.7,136.7
-87.1,84.3
-68.2,-39.7
-65.0,-43.4
-45.4,157.9
-68.1,-41.2
-122.3,136.5
-76.7,129.9
-50.0,111.5
-76.2,160.8
-71.8,141.8
-55.1,-46.8
-114.6,145.9
-119.7,133.3
-69.8,-37.7
-53.8,-46.3
-60.3,156.6
-83.6,-36.6
-58.4,152.5
-73.1,143.3
-110.4,109.1
-126.4,148.1
-56.0,144.8
-117.1,118.8
-115.9,151.0
-86.6,-6.6
-56.3,-35.8
-59.8,-41.7
-165.3,140.6
-75.7,157.9
-160.4,176.4
-65.1,153.5
-124.1,125.8
-97.8,-8.4
-74.5,-38.7
-173.8,-173.9
-69.2,-33.1
-93.1,137.2
-67.0,-43.4
-71.7,164.5
-166.8,169.8
51.8,43.9
-76.5,-26.8
-119.7,161.2
-69.3,-38.9
-113.9,127.8
-89.5,7.3
-52.6,-41.5
-76.3,139.1
-93.3,160.7
-68.0,-29.5
-68.6,-32.8
-101.4,-4.7
-72.9,-32.7
-148.5,153.2
-64.2,-45.0
-60.2,-40.1
-65.7,-54.3
-75.4,80.5
-85.7,-20.9
-56.8,142.9
170.3,144.5
-100.2,13.6
-66.5,-40.6
-63.1,-59.1
37.3,54.8
66.9,25.5
-76.2,-33.4
-143.8,159.2
61.8,166.0
-94.0,-5.2
59.6,179.1
-57.4,-44.2
-62.0,-42.0
-131.8,131.4
-71.4,-36.4
-75.5,123.4
-124.7,145.5
-64.5,-41.2
-112.2,25.1
-71.3,-28.0
-66.9,-32.8
-58.6,-40.4
-137.3,172.0
-113.9,125.6
-65.8,-40.4
-101.4,3.5
-122.6,147.7
-95.5,146.1
-98.6,107.0
-84.1,114.6
-137.5,132.5
-74.5,88.6
-63.7,-34.5
53.1,54.2
-55.2,-35.4
-123.5,136.7
-81.9,152.3
-171.5,132.0
-133.6,82.5
-110.4,143.4
-119.0,110.7
-109.2,1.2
-106.8,148.4
-73.6,127.2
-64.0,-40.3
-94.0,115.5
-45.3,118.3
-60.8,-45.0
-70.9,116.2
-72.6,-52.5
-69.1,157.8
-92.1,-7.1
-85.2,-5.9
-58.8,-43.7
-120.3,121.3
-97.9,147.1
-74.0,-41.3
-108.3,-4.6
-69.3,-35.9
-67.2,131.0
-74.7,131.5
-68.0,-34.3
-75.4,-25.7
-63.1,145.5
-69.8,-23.2
-61.4,152.0
-61.8,-42.4
-139.4,72.2
-70.9,-32.6
-80.5,-3.2
-135.3,137.4
-110.7,138.3
-79.8,156.4
-64.2,-37.0
-55.1,-58.6
-126.5,147.2
-99.6,121.4
-78.9,-8.7
-109.9,129.8
-61.3,-46.0
-79.2,106.6
-69.9,-33.7
-57.8,-27.4
-149.8,124.3
-153.2,149.0
-60.4,-53.3
-56.1,-62.8
-140.0,163.8
67.8,26.2
-60.2,-43.0
-53.9,-48.2
-159.4,174.9
-71.7,-26.2
-63.8,-41.3
-55.9,-51.3
-57.6,-44.0
-75.4,151.5
-61.4,-42.8
-125.8,148.1
-129.9,130.1
-94.1,-7.6
-109.4,87.7
-143.4,139.9
-55.3,-60.8
-93.1,15.9
-80.8,-7.5
-56.8,-51.9
-62.1,-33.9
-57.5,-22.0
175.8,156.6
-85.7,-35.9
-77.6,-16.9
-65.1,-44.3
-75.0,-37.0
-163.8,142.4
-65.6,-26.1
-60.9,-43.7
-78.2,-34.6
-59.6,5.1
-67.5,-29.4
-139.9,142.2
-141.4,167.2
-51.4,-55.5
-53.5,-59.8
-70.6,-41.0
-58.1,118.6
-62.3,-51.5
-69.5,165.7
-105.3,164.0
-108.2,134.7
-115.2,158.9
-50.6,-48.7
-71.5,150.2
-137.0,-176.7
-82.1,133.4
-56.7,-30.7
98.8,-178.6
-67.8,131.6
-110.2,137.4
-73.6,-42.7
-66.1,-41.5
-94.6,6.4
-66.0,-40.8
-96.3,2.9
-70.0,156.2
-97.4,-4.2
43.0,30.3
-65.1,-38.4
-57.8,-50.7
-51.6,-41.5
-129.2,145.5
-80.1,-22.8
-62.1,-32.9
-52.8,-41.9
-104.5,23.7
-78.7,154.4
-136.2,157.5
-89.4,-0.1
-129.0,142.3
-63.3,-59.4
-61.4,-45.1
-70.5,126.6
-82.1,171.5
-81.1,156.5
-60.2,-40.6
-156.8,63.0
74.9,153.1
-63.0,147.8
-73.1,145.0
-68.0,102.6
-75.6,137.2
-105.1,138.4
-78.3,151.9
-66.0,134.8
-53.9,-54.4
-65.1,136.2
-72.0,-30.1
-139.7,114.8
86.0,171.1
-98.3,150.1
-66.6,-24.5
-69.3,153.3
-68.4,-34.0
-88.0,135.9
-86.0,142.5
-70.1,144.4
-57.6,140.3
-123.4,150.9
-138.1,149.8
-74.5,-40.9
-69.0,-36.6
-82.7,-27.1
-89.0,113.0
-116.7,126.2
-126.8,108.4
-101.9,22.0
-61.0,-43.6
-114.7,132.4
-70.0,-15.6
-80.7,133.4
-111.1,133.6
-65.7,-45.0
-95.6,142.3
-63.9,-42.5
-64.2,-48.0
-62.3,-47.4
-116.7,159.3
-69.7,157.6
-65.4,-45.2
-61.0,-24.3
-93.2,-4.0
-161.7,-158.9
-56.1,-47.8
-53.6,-51.6
98.8,168.5
-61.2,-39.9
-74.2,159.4
-102.4,146.6
-78.9,126.4
-58.0,-41.3
-123.5,158.5
-61.0,-39.0
-72.9,-32.9
-72.4,150.1
-68.6,163.1
-56.0,179.6
-64.2,-52.1
-39.6,102.9
-68.0,-32.5
-150.1,137.8
-135.9,161.2
-66.3,134.3
-94.1,4.0
-54.8,-41.7
-101.0,-3.1
-71.8,-39.9
-46.8,-47.6
-60.7,156.4
-122.9,120.5
-109.4,132.6
-98.0,8.0
-128.4,20.9
61.1,53.2
-138.3,124.3
-148.3,117.3
-36.8,125.1
-67.0,145.4
-62.1,-43.0
-78.1,-9.8
-57.9,-56.1
-97.6,99.1
-77.5,-11.6
-96.1,135.2
-57.7,-43.9
-88.4,143.1
-68.1,122.2
-67.0,-47.3
-113.6,120.4
-158.8,127.4
-139.4,134.9
-88.3,1.6
-70.1,128.2
-75.8,-34.7
-78.5,-11.0
-75.6,-29.2
-63.2,-28.6
-58.0,-28.0
-111.3,-3.7
-41.4,-51.2
-128.3,159.3
-72.4,-46.7
-148.5,157.4
-77.9,138.9
-76.6,-14.8
-113.9,156.8
-109.8,124.6
-57.6,-30.5
-91.3,158.7
-66.8,-26.0
-170.7,143.7
-58.3,-33.9
-52.4,-54.1
-67.0,-31.6
-66.2,130.4
-61.1,-49.6
-59.5,149.5
-91.1,128.6
-83.0,130.8
-114.4,104.7
-60.8,-54.5
-49.4,170.6
-146.3,158.9
-64.5,-11.6
-136.7,155.9
-69.3,-38.0
-74.7,143.0
112.9,-160.7
-47.0,-50.2
-125.7,122.2
-61.5,124.7
-56.1,-54.8
-49.9,-36.8
-63.3,135.3
-94.5,-0.9
-124.7,9.3
-36.6,115.8
-112.7,20.2
-69.0,149.1
-63.1,-32.9
-56.5,-49.9
-67.2,-29.5
-127.4,142.0
-50.5,-51.6
-80.3,-37.9
-83.4,133.2
-128.1,153.0
-61.8,-52.7
-53.1,-43.0
-62.8,-31.9
-106.2,125.5
-66.9,141.9
-63.1,-43.1
-111.6,112.0
-66.9,-49.0
-66.5,-36.3
-60.7,-29.4
-108.1,-3.0
-70.6,154.6
64.1,42.4
-63.5,-41.5
96.2,-165.8
-47.2,-58.0
55.7,30.9
-107.9,142.9
-68.0,105.0
-77.8,164.7
-65.8,116.2
-121.9,139.9
-69.1,-39.4
-96.9,142.0
-125.7,111.8
-64.4,-43.9
-54.9,-40.9
-113.5,131.2
-142.2,136.3
-54.9,-51.2
-112.0,-2.0
-61.8,-39.9
-126.0,127.4
-64.3,-38.9
-61.9,174.7
-76.2,-29.9
-56.2,-53.6
-111.5,-6.5
-108.7,137.9
-126.3,143.9
62.6,21.8
-57.0,135.8
-117.2,150.0
-87.8,108.7
48.1,32.6
-80.4,120.7
80.2,10.7
-62.9,126.5
-126.4,129.3
-86.7,-23.3
-115.6,135.3
-66.9,-42.2
-64.7,-34.3
-58.6,-42.7
-62.6,-41.7
-72.5,153.8
-98.5,3.0
-63.7,151.6
-99.4,89.7
-80.8,-176.1
-59.2,-52.8
-89.8,-4.8
-69.3,-36.3
-63.6,-42.8
-64.7,-37.5
-151.6,140.0
-58.2,-46.8
-73.6,178.3
-56.3,150.5
-95.0,1.1
-95.9,141.2
-72.4,156.6
-79.9,164.6
-121.6,135.8
-174.1,169.3
-86.2,-17.1
-110.0,9.1
-132.0,139.8
-71.6,-49.6
-66.3,156.3
-56.2,-56.2
-134.4,147.1
-70.0,-28.5
-68.1,115.3
-69.6,-40.9
-62.2,152.8
-104.5,69.4
-71.4,162.3
-66.3,-56.1
-150.2,140.2
-126.8,73.8
-71.9,-47.1
-105.4,48.0
-63.6,133.1
-62.6,-39.7
-51.9,-46.8
-83.8,107.6
-67.6,140.6
-68.6,158.4
-67.8,130.9
-117.2,132.6
-60.6,-41.6
-131.2,155.7
-88.0,122.9
74.0,12.1
-61.1,-28.2
-62.2,-42.0
-58.1,-42.6
-121.6,147.2
-102.4,137.6
-119.6,138.2
-50.7,-35.0
-82.6,-11.0
-127.8,63.8
-64.3,137.9
-60.9,-47.7
-65.2,-34.4
-114.8,150.9
-101.9,13.3
-59.3,-44.7
-58.8,143.0
-101.7,-12.2
-92.8,134.2
-103.2,-18.8
-60.7,-14.4
69.5,26.0
49.3,31.7
-64.5,141.8
-69.9,-19.1
-45.7,145.5
-73.5,163.4
-64.9,152.1
-118.3,123.8
-93.1,110.2
-41.5,137.7
-84.9,-10.4
-67.7,-44.8
-94.3,162.6
-67.9,-31.4
-62.1,-33.6
83.6,29.1
-95.0,141.9
-131.8,122.5
-62.7,146.2
-68.2,127.8
-69.0,-29.0
-53.3,-43.7
-122.8,114.2
-71.2,-23.6
65.5,13.7
-98.8,119.0
-68.1,115.7
-108.2,5.0
-63.9,-45.6
47.6,163.6
-62.8,159.6
-76.3,126.6
-61.3,-35.0
-54.9,153.3
53.0,37.4
-69.4,-31.7
-119.0,143.2
60.4,39.1
67.4,161.4
-76.5,-2.1
-81.5,19.0
-60.4,-49.4
-71.3,126.3
-70.0,133.3
-62.4,-45.1
-58.1,-31.7
-48.1,155.6
-123.3,147.7
-70.7,141.5
-87.7,138.3
176.5,169.2
66.6,36.1
-147.8,129.2
-56.1,-52.2
-71.0,142.7
-49.4,150.4
-122.0,137.6
67.3,16.3
-58.5,-54.2
-64.9,-43.3
-57.1,-57.6
-78.8,-16.0
-57.4,-42.9
-74.9,-25.8
-75.1,165.5
-78.8,-26.8
-57.4,-49.3
-84.5,129.4
-92.2,144.5
-129.4,136.5
-79.7,-24.3
-58.8,-50.6
73.3,-170.9
-57.3,-43.0
-83.1,-14.7
-74.9,151.0
-57.0,154.2
68.9,22.8
60.2,31.9
-62.3,-41.9
-144.6,130.5
-93.5,110.5
-65.5,-37.0
-111.8,138.3
77.5,21.4
-60.9,-42.3
-66.9,-37.0
-81.1,-1.4
-90.4,-9.3
-134.8,135.7
-64.3,137.8
-117.2,7.0
-98.3,132.6
-62.8,-27.8
-53.0,-39.5
-77.4,134.1
170.7,135.6
-66.1,-55.2
-59.8,143.2
-105.2,138.9
-114.5,138.2
-118.5,35.3
-71.8,111.8
-113.3,151.9
-109.9,127.6
-140.1,114.7
-62.3,-37.3
-90.7,-25.1
-62.9,118.9
-121.3,153.1
-119.5,134.3
-62.0,-41.8
-67.0,-39.3
-102.8,133.6
-57.8,-35.0
-108.8,164.7
-102.0,4.2
-75.7,160.0
-57.5,125.2
-62.7,134.4
-80.0,-25.8
-140.1,153.2
-120.3,152.2
-51.0,-50.6
-75.4,144.1
-71.6,-31.6
48.6,43.6
-63.9,159.4
-62.6,-41.0
-110.9,127.8
-78.6,-22.8
-52.9,-40.5
-72.0,-46.6
-84.2,-2.4
-54.0,149.2
-88.6,-36.7
-60.6,-52.1
-107.1,130.8
-77.0,157.1
-57.8,131.6
-70.7,-33.6
-66.5,109.9
-66.9,-35.3
-66.4,-22.8
-69.1,-41.2
-125.2,136.9
-100.7,141.3
-60.4,-36.4
-64.9,-47.1
-68.5,148.3
-103.0,147.0
-138.1,166.4
-77.2,170.6
-137.2,121.0
-76.8,-39.4
-60.3,-52.1
-112.1,162.6
-130.1,145.3
-125.2,136.2
-145.2,134.1
-101.0,-2.7
-57.0,-44.2
-58.3,-52.7
-157.6,151.5
69.0,32.3
-125.9,135.3
-55.8,-20.5
-73.4,-157.5
-104.5,-13.6
-115.2,150.7
-67.5,132.0
-60.3,-34.7
-59.0,-38.2
-54.2,-49.8
-74.7,121.9
-94.3,140.9
-89.9,141.6
-112.8,20.6
-99.0,117.3
-118.7,107.6
-55.3,-57.3
-130.3,117.9
-65.2,-44.7
-65.5,138.7
-72.9,-31.3
-57.8,139.2
-116.0,116.2
-104.0,126.7
-130.8,113.5
-157.4,151.3
-70.1,-52.5
-131.2,112.6
-54.5,140.2
-61.1,-42.0
-56.8,-37.8
-84.5,-7.2
-122.7,148.5
-169.0,164.1
-62.7,-31.2
-74.4,-29.1
-110.2,109.4
-65.8,-39.1
-70.0,-34.5
-62.6,-44.8
-110.1,3.4
-70.6,135.6
-72.6,-34.3
-88.9,129.1
-82.9,103.6
-101.0,11.5
-60.9,146.7
-62.0,-37.6
-63.2,-39.7
-90.9,141.6
-94.5,51.0
-72.4,150.3
-66.7,127.9
-100.9,-10.7
-57.4,-39.5
-77.2,0.1
-99.4,134.0
-136.1,121.5
-128.4,168.3
-84.9,136.9
-91.3,-17.0
60.5,50.4
-55.4,-41.8
-65.7,-38.8
-66.3,-50.0
-73.3,-32.9
-121.7,168.9
-120.4,150.5
-58.7,148.0
-60.2,-33.6
-133.9,150.2
-71.9,-38.7
-73.7,-31.2
-99.4,7.5
-60.8,150.1
-91.2,-0.0
-61.8,-44.9
-131.8,126.5
-116.4,174.7
-74.4,131.3
-67.7,148.4
-58.9,-49.9
-56.4,-57.9
-67.8,-43.7
-61.9,-43.3
-177.8,169.5
-161.7,175.4
62.8,36.3
-64.2,-42.6
-85.3,130.3
-101.4,133.4
-100.1,-13.6
-52.7,-53.3
-96.3,118.7
-138.2,155.1
61.9,15.9
-110.3,143.1
-123.2,126.4
-122.0,22.5
-68.3,121.9
-86.0,125.2
-111.5,64.0
-133.4,135.3
-59.3,-47.8
-72.0,153.2
-148.0,153.3
-76.9,-48.6
-94.2,44.7
-142.6,152.5
-66.5,142.6
-76.2,-9.4
-141.4,128.2
-128.7,139.3
-59.9,-35.5
-65.7,-38.3
-100.4,14.9
-103.2,141.9
59.1,31.4
-51.2,154.0
-120.5,157.8
-63.3,-42.4
-134.1,129.3
-92.3,9.3
-66.8,-34.6
-58.4,159.8
-108.9,163.4
-69.0,-49.6
-62.6,-39.9
-75.2,-34.9
-67.9,-42.1
-60.5,164.1
-109.9,162.6
-51.4,-43.0
-76.4,-30.1
-63.5,-10.3
-113.0,157.3
-128.8,155.1
-67.6,-52.6
-56.2,-46.2
-102.1,129.2
-64.4,-16.7
-63.6,-28.5
-80.7,118.0
-107.3,-16.6
-73.8,113.3
-79.2,2.6
-80.1,3.4
-142.2,142.2
-61.7,-49.1
-71.6,-34.8
-72.0,-40.2
-96.8,1.5
-76.4,128.4
-67.1,-41.3
-56.2,-33.8
-54.4,-32.6
-61.5,-56.7
-75.2,153.1
-70.2,-34.0
-115.6,129.5
-99.0,-17.0
-66.6,132.1
-107.0,102.0
-63.8,-56.7
-140.5,150.5
-52.5,-51.4
-74.3,-38.8
-58.1,-48.9
-112.9,115.7
-58.4,-54.5
-58.8,-61.2
51.5,34.8
-77.4,-26.8
-44.4,-48.0
-57.2,-43.0
-61.1,-37.8
-74.6,-40.1
-53.4,141.7
-84.7,-9.7
-108.0,-13.5
-51.5,-47.7
-122.9,146.0
-68.7,-47.4
-70.0,132.2
-72.2,-29.2
-56.7,-55.0
-143.9,160.0
53.4,42.1
-64.3,-48.2
-107.9,1.7
-96.1,119.3
-65.7,-28.9
-89.5,129.1
-60.8,-50.6
-59.4,120.2
-63.8,-37.6
-156.4,149.4
-71.6,-44.9
-69.8,-31.7
-50.3,-43.7
-72.0,-33.0
-137.1,122.4
56.2,39.7
-62.1,-56.8
-62.2,-43.5
-64.0,-8.0
-79.0,-27.0
-72.5,-35.3
-72.2,151.6
-70.5,-42.0
-139.3,162.0
-69.3,154.7
-167.6,-172.0
-69.4,-42.3
-76.3,-36.1
-151.3,124.2
-65.6,141.6
-70.9,-39.6
-114.9,65.1
-70.8,149.7
-73.8,-44.3
-92.2,86.0
-52.8,-46.2
-73.4,136.2
-126.4,155.1
-64.5,153.2
64.5,24.9
-56.2,-52.3
-64.4,-17.9
-51.5,-47.1
-48.8,144.5
-74.5,145.4
-68.5,-48.0
-56.3,-33.8
-65.4,130.0
-118.4,143.7
-71.4,-42.9
-163.1,-178.4
-100.2,120.1
-129.0,151.2
-59.4,-56.0
-68.2,-41.6
-58.4,-55.7
-62.2,155.8
-89.9,124.0
-122.5,118.1
-139.7,126.1
-117.2,131.2
-61.6,153.6
-116.7,147.0
-108.4,-4.0
-119.6,129.0
-60.6,-47.2
-65.8,-44.0
-145.0,146.7
-59.6,-33.1
54.2,44.7
-110.6,104.7
-69.9,173.1
-128.2,119.3
-80.0,-41.1
-78.3,-32.5
-164.2,151.1
-67.5,140.1
-55.7,-39.1
-70.3,130.9
-124.4,128.0
-81.5,148.2
-54.6,-57.2
-65.9,-49.3
-65.8,107.8
-64.7,159.8
-78.4,-31.2
-118.2,131.4
-76.5,-41.6
-72.2,117.7
-76.2,-17.1
-69.3,-47.5
-54.1,149.8
-109.9,89.7
-62.6,-33.9
-94.7,16.2
-105.2,25.3
-61.5,-46.7
-97.4,-6.6
-101.2,120.0
-115.6,156.0
-128.1,159.1
-104.1,143.4
-91.9,13.2
-98.2,69.2
-106.1,27.8
-74.0,143.5
-51.5,-51.2
-73.5,-18.5
-59.2,106.4
-93.7,133.4
64.0,-166.1
-88.6,176.5
-116.1,162.2
-58.7,162.4
-64.9,-39.7
-111.4,115.5
-66.0,-40.8
-107.3,127.8
-70.7,-4.7
-56.7,-46.9
72.8,15.0
-109.2,124.9
-77.5,-33.4
-66.5,-57.9
-82.6,-32.4
-84.9,-32.7
-61.0,174.6
49.2,47.6
-85.5,-22.3
-66.9,42.7
-149.6,124.7
-78.7,-33.4
-103.1,147.8
-84.1,-3.4
-67.2,161.7
-92.7,164.6
65.9,36.6
-72.2,-32.1
-71.6,-38.7
71.0,17.7
-68.6,-54.4
-111.8,-6.5
-66.4,-33.4
-68.6,-35.8
-57.2,-36.0
-68.1,152.0
-50.1,115.7
-63.5,-41.3
-84.6,-3.2
-103.8,156.1
-60.3,-31.1
-119.4,164.6
-108.7,84.7
-66.1,-47.7
-58.2,135.0
-91.9,-0.6
-61.0,136.9
-114.7,127.8
-66.1,-41.8
-154.7,127.3
-67.4,-39.4
-71.9,-23.4
-112.2,160.2
-70.6,-31.9
-64.7,142.2
-60.5,-29.2
-169.4,151.3
-109.5,143.7
-67.0,138.4
-68.3,113.6
-85.8,-9.5
-73.8,109.3
-59.6,-57.5
-66.7,160.4
-66.8,-37.2
-56.9,-44.7
-53.6,-41.3
-107.1,140.2
-115.4,117.3
-75.0,153.3
-71.4,153.6
85.3,-0.6
-120.4,115.1
-78.5,128.8
-78.0,140.3
79.8,166.5
86.7,-153.2
-61.1,147.1
-62.5,-53.0
-127.4,126.8
64.1,39.7
-73.8,-33.8
178.2,170.1
-64.3,-39.0
-68.2,-27.7
-59.9,-48.0
-66.5,134.7
-65.0,-36.7
-133.3,157.9
-62.8,-40.2
-66.9,-21.6
-58.1,-40.0
-58.6,-43.0
-60.1,-42.0
-58.1,-39.3
-57.9,-39.1
-57.4,-38.2
-107.2,13.3
-53.2,134.2
-77.2,-34.4
77.1,25.5
-98.0,-7.0
74.3,23.0
-75.0,-13.7
-65.0,-48.3
-62.0,-38.5
-59.2,-27.3
-59.2,-37.0
-65.2,169.3
-64.0,-51.1
-174.7,165.5
65.3,170.9
-139.5,156.9
-55.9,-39.7
-109.5,150.6
-130.7,140.2
-85.0,-11.3
-64.1,-36.2
-65.5,-170.4
-46.0,154.0
-71.7,158.0
-103.2,-8.7
-61.9,-27.7
-77.5,-26.4
-51.0,-65.5
-50.8,-44.8
-106.2,126.2
-53.6,-47.6
-73.5,140.9
-63.7,144.4
-63.1,-36.5
-106.9,125.0
-101.3,-6.4
-109.2,164.4
-71.6,-32.8
-56.4,137.8
-98.4,11.8
-94.0,-6.7
-89.0,144.7
-66.8,150.4
-49.0,-55.4
-76.0,-30.5
53.4,166.3
-44.6,120.3
-146.1,148.6
78.8,174.6
-61.7,113.5
-49.9,-44.5
-82.1,-8.8
82.9,-146.3
-58.3,-42.4
-99.2,149.1
-135.3,149.4
-72.2,-26.4
-63.8,-40.1
69.3,171.1
-62.5,-67.9
-132.4,128.7
-59.2,-50.8
52.0,52.1
-68.2,-54.1
-103.6,133.8
-126.2,150.2
-134.8,110.5
-100.7,22.9
-80.8,132.6
-61.0,131.0
-78.5,-27.5
-113.8,141.7
-89.6,9.8
-67.7,-36.5
-65.6,-41.0
-96.2,3.6
-128.6,137.3
-56.8,131.3
-61.0,-56.0
-108.8,146.6
-72.6,-48.3
-95.5,4.8
-55.1,-49.1
-147.9,169.6
-61.1,147.4
-100.3,115.3
-106.0,3.7
-68.6,-39.3
-59.0,-58.3
-76.5,110.6
-95.8,141.0
-51.6,-37.0
-141.6,132.1
76.7,171.7
-60.3,-35.2
-169.9,150.5
-76.6,131.2
-91.3,157.6
-56.9,151.1
-117.4,130.4
-127.0,124.8
-112.5,3.4
-54.3,163.0
-115.6,155.5
-111.1,8.0
-51.3,-51.5
-146.3,179.9
-68.3,143.8
-109.8,120.9
-64.4,-53.8
-92.4,-14.3
-58.1,-46.8
-66.8,-25.7
-85.6,156.9
-64.1,158.8
-66.6,-41.7
-73.9,-35.4
-103.0,146.0
-68.8,-49.7
-132.6,106.3
-66.7,160.8
-79.0,-3.1
-122.7,165.7
54.8,34.5
-117.0,123.0
-48.9,150.9
-74.6,-25.1
-130.8,138.8
-61.9,-37.2
-106.2,124.6
-65.7,-49.6
-54.7,-51.7
-67.6,-42.6
-88.4,129.7
-61.8,147.6
-107.9,17.9
-72.5,-41.5
-72.5,131.4
-59.1,-38.5
-100.1,19.8
-81.7,132.9
-82.8,157.0
-59.4,153.5
-87.5,-12.7
-97.5,109.1
-125.3,155.6
-100.1,127.8
-64.4,140.0
-47.9,-69.0
62.4,14.4
-106.1,165.2
-87.5,-17.5
-103.3,11.0
-94.9,112.7
60.8,36.1
-72.8,-32.8
-77.6,153.7
-62.9,157.5
-127.0,157.7
-105.2,-178.2
-94.1,-0.7
81.5,177.1
-166.3,161.9
-67.6,-42.2
-79.2,37.5
-65.1,-41.3
-63.9,-36.6
-57.8,-47.0
-72.2,114.5
-58.6,170.5
88.8,176.4
-64.2,157.0
-64.7,-40.8
-176.9,145.7
-47.1,-44.3
-100.4,115.5
-58.3,-34.4
-66.7,137.4
-137.0,126.7
-71.1,-29.6
-107.8,141.4
-90.5,-21.2
-60.8,-52.8
-69.4,143.5
-109.8,106.1
-121.7,133.0
-58.9,152.1
-64.4,-28.6
-63.1,-35.5
-72.6,-38.2
-106.0,117.4
-72.4,150.2
-132.4,153.2
-81.8,139.9
-72.6,141.1
-66.2,-39.4
-64.3,148.8
-75.1,-48.1
-63.9,-50.5
-104.2,106.7
-93.8,165.7
-67.1,134.1
-54.0,-41.4
-103.2,-2.1
-85.3,-12.0
-55.8,-41.4
-87.3,104.1
-101.5,109.9
-104.0,-5.7
-120.2,120.8
-107.7,147.1
-142.1,152.7
-69.7,151.4
-56.8,133.3
-80.7,82.9
-166.0,-166.5
71.9,176.4
-127.3,116.6
-86.5,155.8
71.4,170.2
-131.0,140.0
-129.7,167.9
-57.6,-30.0
-78.5,119.7
-128.9,115.5
-80.7,134.0
-56.4,-54.0
-63.7,-11.5
-75.3,130.6
-102.6,11.3
-115.0,76.3
-88.8,149.5
-63.5,89.6
-73.5,-46.5
-93.8,122.5
-56.6,-42.2
-115.6,145.0
-67.5,-33.4
-152.2,156.7
-66.2,-42.3
-73.2,-26.5
-160.4,150.7
-60.0,-38.2
-49.2,-50.5
66.2,45.3
-62.7,-34.0
-94.5,8.3
-57.5,-51.4
-88.9,126.6
-125.9,125.7
-93.8,115.5
-63.4,133.4
-51.0,-47.0
-120.5,116.2
-64.8,-39.9
-129.5,121.5
-71.7,159.9
-54.4,-48.4
-76.6,-35.9
-161.9,-178.4
-140.6,138.3
-90.4,146.2
-66.4,-15.3
79.6,-0.8
-56.3,-39.5
-78.5,-4.1
-55.1,-49.2
-68.3,-32.5
-65.4,120.7
-62.2,-48.7
-66.4,-35.3
-74.3,150.1
-90.2,50.1
-61.5,-41.4
-110.3,137.0
-67.0,128.5
67.6,23.3
-144.5,143.8
-57.4,-43.0
-58.4,-29.7
-150.3,138.0
-70.7,131.5
-58.8,-51.2
-110.5,151.1
100.6,154.4
-67.6,-51.1
-93.0,119.8
-115.2,7.0
-58.6,-50.0
101.4,-164.9
61.5,25.9
-102.4,123.0
-47.8,-46.2
-132.3,159.6
-66.6,157.0
-57.3,-59.4
-63.8,114.6
-69.6,-35.0
-75.2,-44.8
-71.4,118.2
-63.8,-34.7
-58.9,103.6
-134.6,-177.5
-68.4,-17.4
-76.0,-2.0
-80.9,171.6
-63.4,133.6
-69.6,-33.1
-99.0,-10.9
-71.7,-26.4
-130.1,159.7
-68.9,156.2
-62.0,-45.5
-54.4,-42.9
-72.3,-42.4
-83.7,155.3
72.3,176.8
47.2,30.5
-67.5,-38.5
-95.8,3.8
-72.5,-33.9
-59.1,-48.4
-63.7,-42.5
-66.8,-48.0
-72.8,142.1
-132.5,139.7
79.4,171.7
60.4,47.6
-90.4,-1.4
-66.3,-43.7
-154.7,156.6
-68.3,-31.0
-128.1,115.2
-126.0,122.3
-112.3,105.8
-69.8,-50.0
-67.6,-20.1
-51.0,-59.9
80.1,163.3
-68.9,143.0
-85.1,1.4
-67.5,135.8
53.9,38.3
-64.8,-34.4
-73.8,-33.6
-68.2,-29.4
-57.0,-56.2
-63.9,-15.6
-58.7,-38.5
-50.6,-64.5
60.3,28.8
-44.0,-58.1
-59.8,129.6
-63.6,-43.9
-132.0,125.7
-48.7,-67.9
-69.1,-36.1
-161.1,132.4
-54.0,-49.3
-56.7,-52.3
52.2,54.4
-65.0,-42.8
-69.9,-21.3
-89.8,-22.2
-53.0,147.0
-66.6,-47.9
-49.8,-62.2
-53.7,-47.0
68.8,19.7
-127.0,146.5
-84.6,-14.5
-66.0,-63.7
-89.1,-26.9
-116.0,136.2
-96.8,152.9
-88.7,126.9
-131.4,131.5
-42.3,141.6
-84.5,-9.7
-78.6,-39.4
-136.3,157.9
-59.5,-43.6
-83.4,-16.3
-70.0,-21.4
-53.5,-55.0
-140.3,151.3
-46.4,-34.7
-156.5,148.0
-67.4,-43.9
-68.6,-39.4
-164.8,-175.6
-56.1,-42.2
-68.8,-30.0
-61.5,-40.3
-68.7,-46.2
-62.0,-173.1
-127.5,156.9
-82.0,163.6
-159.1,170.5
-61.0,-25.5
-61.8,-46.7
-106.2,85.0
-67.8,148.4
-76.0,157.8
-55.3,-39.6
-54.9,109.7
-70.3,-25.1
-63.5,-36.5
-83.5,160.6
-136.5,150.9
-63.0,-41.5
-115.4,95.6
-74.7,147.8
-56.9,-42.2
-81.1,165.9
-129.7,124.6
-89.9,-2.0
-110.0,92.9
-89.5,146.9
-54.8,-49.1
-60.0,-41.5
-90.1,-176.0
-77.6,166.8
-129.2,129.9
-71.0,-39.8
-97.4,-5.1
-155.4,164.6
-134.2,147.4
-71.4,-34.3
-62.8,-46.8
-70.7,-34.0
-128.5,151.4
-54.8,143.5
-71.7,-21.0
-54.1,-43.9
-70.3,-41.9
-85.7,173.0
-64.3,149.5
-58.8,-42.2
-96.3,-11.7
70.5,11.3
-52.8,153.5
-56.9,-36.4
-74.6,-37.2
-148.7,144.1
-56.4,-48.3
-77.6,-25.8
-70.6,128.1
-68.2,-39.9
-120.4,145.3
-107.2,102.2
-66.6,127.4
-62.2,-50.9
-66.2,-35.6
-76.6,-23.8
-112.7,139.1
-70.2,-35.4
-115.4,133.8
-62.4,143.1
-148.5,104.6
-129.0,107.8
-59.5,144.7
-60.2,141.8
-78.0,-42.8
-72.4,-39.9
-69.6,146.8
-67.1,-30.0
-136.6,142.0
-147.1,114.0
-46.6,-56.3
-62.1,-51.0
-85.8,-18.1
-95.7,29.7
-151.8,176.9
-88.0,158.8
-70.4,-36.5
-71.0,-37.4
77.9,11.1
-98.2,140.0
-105.8,8.0
-106.8,138.8
-143.7,121.7
-60.3,-28.6
-90.1,137.1
-61.1,-33.2
-58.2,-49.1
-64.0,-51.8
-69.9,140.7
-83.3,9.5
-81.9,158.6
-58.8,-48.2
-60.1,140.7
-83.1,136.6
73.4,19.5
-79.2,139.2
-120.0,154.5
-60.3,-25.1
-62.2,-32.0
61.9,35.1
-166.6,165.6
-63.0,-39.5
-68.7,-48.9
-65.6,60.9
-57.6,-47.3
-59.3,-40.0
-60.3,-46.5
-68.0,137.8
-99.6,4.1
-94.3,107.1
-55.3,121.2
173.5,175.3
-70.4,143.5
-100.5,126.8
-70.6,-35.1
-55.7,151.1
-92.6,76.4
-47.9,-48.6
-122.5,118.3
-104.1,142.9
-131.2,166.2
-124.1,152.8
-52.4,142.3
79.7,148.7
-49.9,-55.7
-90.0,91.8
-81.5,-6.5
-83.5,-13.0
-48.0,-57.7
-106.2,8.4
-174.8,-170.0
82.6,140.3
91.8,177.8
-87.2,-7.0
-68.9,-29.2
-87.1,154.3
-119.4,127.8
-86.9,8.9
-119.2,117.0
-95.1,130.3
-61.2,-43.6
-54.1,154.0
-54.1,-43.0
-62.4,-41.1
-61.4,-21.2
-69.7,-50.1
-76.6,156.6
-64.8,116.0
-64.1,-26.8
-61.8,-41.8
-63.5,151.8
-72.1,-34.9
63.2,15.1
-75.3,135.9
59.8,23.9
-96.6,135.7
-97.0,126.9
-67.1,-27.4
-90.3,111.9
-86.0,134.5
-125.9,-163.9
-129.8,135.9
-59.2,-43.9
-75.4,113.1
-60.3,-44.1
-72.7,-29.8
-66.6,-32.2
-72.2,-38.2
-146.6,177.8
-79.0,130.5
-57.9,-47.9
-69.8,-16.5
-82.5,127.6
-126.7,130.3
-74.4,137.6
-132.8,140.2
-69.8,-38.8
-63.0,-41.2
-60.0,-41.8
-91.0,-9.3
-129.7,161.4
-76.2,-37.1
-127.0,166.5
-113.1,144.0
-141.2,139.5
-70.6,30.5
-65.9,-29.5
-100.8,69.2
-137.2,140.0
-59.8,176.5
-68.0,-40.7
-55.6,-35.9
-116.4,134.1
-116.6,132.3
-56.2,162.5
-68.2,142.1
-137.2,164.3
73.7,-6.4
-137.7,117.1
-63.9,-32.3
-58.2,153.7
-72.9,138.5
-55.9,154.2
-53.3,-46.7
-67.1,147.6
-64.9,-43.6
-65.7,-44.7
-94.4,134.6
23.6,66.7
-70.0,151.9
-104.3,119.4
58.7,39.1
-62.2,-49.6
-62.1,-28.2
-67.2,-41.0
-140.1,174.0
-93.4,23.8
-66.4,-37.4
-159.4,152.8
-87.7,9.4
-88.7,20.7
-162.3,-177.8
-109.7,159.5
-79.8,121.9
-64.3,130.0
-56.5,-53.0
-70.9,-35.4
-72.8,-42.7
-58.8,-46.4
-89.4,44.1
61.2,21.8
-134.5,154.8
-59.7,-53.2
-129.1,122.1
-60.8,-64.2
-61.1,155.7
-104.7,105.6
-111.7,21.2
-55.8,-39.8
-60.2,-60.5
-59.6,-51.9
-68.4,-6.3
-61.2,129.2
-54.7,-53.0
-113.7,102.5
-60.4,-23.3
-61.0,149.5
-101.9,162.6
-58.0,-52.8
-108.1,140.3
-132.6,149.1
-65.9,-36.7
-54.6,-44.3
-128.6,170.6
-63.6,-51.8
-91.5,-4.6
-94.3,118.9
-62.0,142.5
-61.2,-52.1
-74.9,-35.0
-82.8,-25.6
-99.9,10.8
-64.0,114.7
-65.3,-54.0
-122.5,125.8
55.0,150.8
-124.3,132.8
-102.8,144.3
-61.7,142.1
-89.1,-10.0
-51.8,147.3
-59.3,150.9
-109.8,150.0
-136.0,158.5
-101.5,114.7
-162.8,178.8
-83.8,-38.8
-78.3,-45.5
-33.1,-50.7
-64.8,-41.9
-60.1,-37.6
-56.8,136.2
-81.1,-30.2
61.5,17.4
-67.5,-36.8
-64.6,-54.5
-69.3,-42.1
-60.2,-43.8
-112.3,172.9
-51.6,-50.8
-54.6,128.0
-83.8,136.5
-69.7,-9.9
-59.3,-49.3
-87.4,128.8
-74.0,138.5
-128.6,158.0
-79.7,-2.6
-112.0,128.1
-54.7,-48.8
-44.3,-55.1
-113.4,141.1
-49.6,161.7
-108.2,125.7
65.0,20.4
-53.7,149.6
-99.1,4.6
-102.7,120.6
-55.7,-46.0
-69.5,-24.8
-63.1,136.9
-53.9,130.3
-72.0,-15.6
-83.7,136.9
-58.7,116.5
-75.2,165.5
-80.6,148.6
-54.0,-48.5
-63.5,-34.4
-53.8,-51.7
-60.4,-28.4
88.9,170.7
-128.4,152.7
-63.1,-45.9
-61.8,-44.1
-124.5,157.9
-87.0,125.1
-57.2,-61.1
-80.5,158.0
-63.3,-32.0
-44.8,-66.1
-59.8,121.9
-68.1,-5.2
-77.7,121.4
-119.9,148.9
-134.2,144.4
-118.6,69.0
-134.6,170.3
-64.1,-42.5
51.3,31.5
-69.1,165.8
-66.5,-39.5
-92.8,141.1
-127.5,109.7
-63.7,-46.7
-60.7,101.2
-66.5,160.5
-93.8,-6.3
-51.0,-51.9
-64.7,122.5
-59.1,-48.5
-65.2,-40.9
-52.5,-48.3
91.4,157.2
93.8,-179.1
-70.8,-32.6
48.8,43.2
-98.8,134.7
-115.7,144.9
-103.1,-0.2
-85.1,147.5
-52.0,-52.1
-84.7,160.2
-113.7,102.9
106.2,168.3
-124.3,133.8
-57.6,-33.6
-127.7,-176.1
-66.5,-31.5
-59.1,153.1
-55.1,-56.3
-63.2,-43.4
-123.0,130.2
58.0,19.5
-56.5,-45.5
-58.0,-42.3
-71.0,-45.9
-142.0,149.6
-121.5,131.5
-92.8,1.0
-91.5,-15.0
-67.1,-43.7
-56.6,-54.6
-76.9,-23.1
-89.3,103.3
-74.7,105.6
-65.7,-41.3
-94.6,130.9
86.4,-151.7
-72.1,-31.0
-59.6,159.6
-63.3,-46.6
-100.5,15.8
-56.2,89.7
-61.6,-49.7
-61.3,-31.6
57.8,55.2
-52.9,-44.5
-55.5,-35.6
-107.4,117.7
-72.5,-33.4
-62.0,-25.6
-70.4,-40.6
-35.1,112.1
-173.7,159.0
-57.5,-43.7
-141.2,143.0
-76.5,-22.7
-67.8,-44.6
-92.3,104.2
-85.5,8.2
-51.2,-49.5
-68.1,-29.5
-57.3,-48.3
-56.7,-44.0
-51.2,-34.9
-132.1,170.9
-124.3,158.4
-72.4,140.4
-71.0,-30.6
-59.1,141.4
-123.6,109.6
-128.0,110.3
-77.5,152.3
-53.2,151.7
-91.0,135.9
-66.0,-31.5
-92.0,-5.8
-126.1,135.5
108.3,157.8
-58.6,150.0
-58.2,-43.4
-72.1,-47.1
-67.1,-33.1
-72.4,-41.9
-126.2,149.0
-63.1,146.7
-58.8,131.4
-57.2,145.2
-78.5,148.7
-60.5,-53.6
-54.7,131.4
-95.9,125.6
-81.4,-12.7
-66.5,-27.6
-92.3,176.7
-150.5,170.2
-93.9,-7.2
-67.0,123.5
-66.7,-35.1
-60.0,149.4
-109.1,124.8
-52.7,-54.2
-66.1,160.3
-57.6,-58.8
61.0,36.4
160.4,170.3
-97.7,120.5
-133.8,139.2
-106.6,133.2
-116.6,143.6
-57.8,-37.1
-112.7,120.8
-86.3,-0.2
-104.1,110.5
-61.9,-48.1
-94.2,127.3
-165.5,148.6
-169.4,179.4
-73.6,141.9
-55.8,-46.3
-80.9,171.2
-49.8,-64.3
-98.7,145.7
-76.1,136.4
-61.7,-45.7
71.3,27.4
-69.4,159.5
-61.8,-49.4
-71.3,-45.9
-100.5,137.6
-73.3,-29.6
-79.1,123.7
-87.3,14.9
-111.9,72.1
-75.1,-23.8
-58.2,144.4
-77.7,153.3
-59.3,-35.9
-79.6,151.3
-95.2,121.6
-58.0,-55.3
-74.8,148.7
-57.1,-39.7
-96.9,10.6
-64.9,-35.6
-55.5,-49.1
-71.3,151.3
-57.0,-43.6
-105.6,127.0
-65.7,-30.6
-56.9,141.8
-65.9,-29.3
-65.7,-16.0
-73.8,108.7
-121.5,139.4
-62.9,-41.4
-99.8,104.9
-56.6,-41.8
-102.4,119.2
-39.1,-49.7
-113.5,132.0
-58.2,-47.8
-93.6,12.6
-73.9,-32.9
-52.1,-62.0
-65.8,-32.4
-72.3,105.6
-73.3,-26.5
-56.2,144.2
-75.5,-28.5
-120.7,173.0
-105.4,32.8
-54.1,167.6
-77.8,139.5
-64.6,-51.5
-54.1,-31.6
-114.1,123.3
-80.3,-41.7
-87.3,130.2
-100.1,135.5
-70.3,-46.9
-117.3,133.1
-64.5,-36.5
-115.5,159.9
-87.5,127.9
-97.2,-9.5
-46.7,141.1
-63.9,-40.9
-63.6,-40.7
-75.8,115.7
-77.5,134.7
-66.7,-44.3
-93.2,7.3
-69.6,-39.5
-66.0,-34.8
-136.6,128.2
-51.0,-51.0
-62.7,-40.6
-85.9,-1.4
-61.0,-30.2
-78.3,141.0
-141.5,133.3
-108.7,145.3
-147.6,163.2
-67.7,-30.8
-88.2,-19.4
-97.9,130.9
-146.9,119.6
52.2,57.6
-95.7,146.0
-72.5,-49.7
-131.1,144.9
-96.7,10.6
-63.7,-23.7
-66.3,-33.2
-86.7,-25.3
-68.1,128.5
-72.2,-40.1
-90.9,-6.7
-65.8,-52.7
-67.3,158.2
-116.1,117.9
-107.5,137.3
-115.9,74.7
-79.5,153.7
69.2,13.9
-104.2,1.8
-62.9,144.3
98.9,161.5
-66.2,-42.1
-60.0,142.8
-118.7,28.2
-62.4,151.1
-61.6,-46.7
-138.2,126.7
-59.1,-44.1
-99.1,104.6
-122.6,157.8
-46.6,130.5
-65.7,-52.6
-77.9,132.2
-60.4,-47.9
-134.5,129.9
-90.8,22.8
-71.0,-27.0
-129.4,161.4
-70.1,-46.8
-63.3,-43.7
-74.7,-37.4
58.1,31.7
-67.3,-40.5
-131.3,134.1
-61.9,-47.7
-113.7,124.7
-70.7,-12.6
62.9,40.8
-57.5,-39.1
-69.5,139.3
-109.0,118.7
66.9,45.4
-68.8,-39.7
-61.7,-54.5
-119.3,107.6
-78.4,155.4
-119.1,101.0
-59.6,164.7
-57.1,-39.0
-108.1,106.3
-111.9,136.2
-43.7,142.5
-49.7,-56.6
-86.7,-8.7
-64.5,-47.9
-123.7,131.2
-54.7,148.3
-80.4,-32.2
-101.4,148.7
-71.9,-39.1
-65.0,-49.9
-63.7,-46.8
-118.9,125.7
-129.1,153.1
-92.5,147.1
-69.4,-47.4
-67.0,163.4
57.6,40.4
-93.0,155.8
-79.9,-7.0
-62.7,-38.1
-72.4,155.0
-105.9,136.0
-108.1,141.1
-64.2,-28.7
-165.7,-173.0
-77.2,-30.1
-57.2,-44.7
-58.0,-36.7
-143.6,151.4
-68.0,-44.5
-76.4,-13.9
-93.0,145.5
-112.6,147.5
-57.5,-38.0
-68.7,127.0
-70.2,155.4
-94.2,118.0
-46.6,-41.2
-56.9,-55.7
-61.8,-40.0
-57.4,-49.4
-74.6,-9.2
70.7,25.7
-102.8,150.6
-119.7,19.3
53.0,55.4
-86.7,-18.8
-109.9,121.0
-57.7,-54.0
-124.0,2.0
-118.3,151.1
-75.1,144.5
-51.6,109.7
-111.7,115.5
-89.8,135.5
-64.6,-35.8
-56.8,138.6
-120.2,174.5
-113.6,136.7
-60.7,-41.8
-73.6,-13.9
-73.2,150.5
-90.2,146.6
-60.9,-46.2
-94.6,8.0
-67.8,-48.0
51.0,34.7
-98.2,136.2
-83.9,108.6
77.9,175.5
60.7,46.3
-66.4,-44.6
-67.9,-18.4
-72.0,-22.8
-72.2,-39.2
-78.9,163.0
-174.5,177.7
-75.4,-22.9
-175.5,-169.2
-61.2,133.2
-56.3,-51.7
-66.4,-48.9
-67.7,-43.1
-103.8,-9.0
-65.9,122.7
-58.1,-45.0
-92.5,153.3
-131.0,73.9
-74.2,118.0
-68.1,-42.0
-106.8,131.6
-67.5,-38.2
-103.9,175.4
-64.7,-39.2
65.2,20.4
-76.4,-45.0
-54.8,-40.0
-71.1,-36.3
-59.2,-41.3
-50.1,-61.2
-61.4,123.9
-98.3,123.9
-51.1,-36.6
-69.7,128.7
-71.7,137.5
-56.6,-61.1
-82.1,-14.1
-92.1,43.0
-65.2,-44.0
-103.5,3.5
66.0,18.9
-97.5,124.2
-95.2,-1.8
-64.5,-36.3
-134.4,162.0
-79.1,138.5
-56.7,-62.6
-65.0,131.2
-132.8,142.8
-66.2,-44.4
-138.3,-163.2
-77.9,147.3
-62.0,136.9
-62.0,150.4
-104.5,118.4
-52.9,137.1
-66.3,-49.3
-53.4,-49.5
-61.0,-46.6
-58.8,-48.1
-80.7,133.4
-54.2,-49.7
-55.0,-40.9
-121.6,125.6
-104.9,139.1
-108.7,142.0
-77.3,134.5
-59.4,-32.5
177.1,168.5
-65.7,-26.5
69.9,12.6
-57.0,-54.1
-51.0,-64.8
-96.6,7.3
-70.4,150.7
-61.3,-36.6
-69.6,-23.0
-56.6,-64.8
-59.1,-62.9
-81.8,143.0
-65.8,-33.9
-84.1,118.3
-61.7,-57.5
-72.5,-40.0
-93.7,-3.0
-95.8,6.5
-61.5,142.2
-97.9,-2.4
-71.4,-33.9
-137.0,171.9
-63.6,171.7
-59.6,-51.5
-120.2,110.7
-63.6,-49.6
-62.1,-38.8
-81.8,-19.3
-88.6,-21.4
-101.6,21.2
-134.4,152.8
-99.9,0.4
-79.7,-18.4
-75.4,151.6
-81.8,-34.2
-140.4,130.8
-136.1,126.6
66.7,171.5
-70.9,-31.6
-107.8,-21.2
-86.3,148.8
-78.9,-0.8
-68.5,-50.6
-122.8,147.3
-136.8,131.9
-120.1,142.2
-59.9,-42.3
-117.8,130.6
-53.1,-63.3
-65.2,139.8
69.6,31.6
-111.6,156.1
-62.6,-52.0
-72.5,161.7
-82.7,11.5
84.8,173.7
62.1,45.2
-125.9,150.8
-129.0,154.9
-70.2,-22.0
-60.5,168.4
-67.2,146.1
-77.2,144.4
-64.3,-35.1
-96.0,120.4
-53.0,-47.9
-71.8,-22.4
-133.3,129.3
-48.3,-58.2
-59.0,-28.8
-58.1,140.0
-69.9,-11.9
-114.3,131.8
-80.8,115.8
-66.2,-55.7
-130.9,129.8
-80.6,-38.4
-61.2,129.3
-73.8,141.4
-68.8,-42.9
-76.6,143.9
-66.6,139.8
-102.6,-24.9
-140.4,131.7
-86.3,139.3
-63.5,-40.6
-74.0,116.7
56.0,44.7
-61.9,-36.7
-59.2,150.5
75.1,17.8
-70.5,159.5
-48.5,-55.0
-59.4,-47.5
-92.7,70.2
-119.8,125.5
-119.8,66.8
-106.9,124.3
-50.2,-49.9
-89.5,129.3
-57.1,-38.7
-69.2,-25.5
-60.3,123.7
-54.8,-36.9
-131.8,140.9
-132.9,172.1
171.1,132.2
-65.5,-33.1
-141.2,163.1
-71.9,-36.2
-64.3,149.8
-65.0,157.2
-123.1,144.1
54.5,47.9
-73.8,130.6
-138.7,77.6
-65.9,-44.7
65.4,34.6
-75.9,-29.2
84.8,175.7
-61.4,-47.9
-148.7,160.8
-100.8,153.3
-60.0,-45.0
-70.4,136.2
-51.9,164.2
-65.1,-40.1
-179.7,171.6
-72.1,-28.4
-57.2,-47.7
-59.3,62.6
-66.2,-37.1
-76.3,142.9
-119.8,164.8
-71.6,139.8
-68.2,-24.2
-144.6,129.8
-64.0,134.4
-47.2,-37.7
-68.5,134.7
-60.8,-48.9
-57.7,-52.8
-66.6,-44.3
-90.5,177.1
-114.2,13.2
-75.6,134.7
67.6,28.5
-83.7,154.2
-91.1,151.0
-84.2,9.3
-57.6,-33.4
-87.5,135.6
-70.1,114.0
-60.1,-46.1
-63.2,-50.1
-64.6,-47.1
-127.3,11.8
-61.0,-56.7
-130.2,163.9
-62.6,-38.1
-102.3,152.9
-58.2,166.7
-64.3,-50.0
-70.7,139.9
-144.2,131.4
-104.3,97.5
-73.5,161.2
-122.6,132.8
-128.7,166.5
-77.3,97.9
-134.6,127.8
-115.7,131.0
-79.4,145.8
-97.8,77.4
-58.3,-38.5
66.5,30.9
-53.0,-47.1
-111.9,132.6
-80.6,-30.9
-56.6,-39.5
-46.1,172.7
-110.0,147.8
59.0,40.0
-100.8,149.8
-71.1,161.0
-79.4,107.3
-64.0,-32.4
-71.4,157.2
-127.3,176.2
-93.0,128.0
-74.8,137.3
-128.7,103.8
-122.8,114.7
-57.4,-43.8
-65.7,-39.2
-51.5,-36.3
-123.0,148.7
56.3,179.4
-44.6,-57.8
-72.2,160.7
-62.5,135.3
-97.7,109.8
-121.4,160.1
-71.4,138.2
-52.3,129.5
-66.7,-49.1
-74.3,-27.8
-61.6,-27.8
-62.2,-35.1
-64.8,-29.1
-52.0,-67.6
-99.0,118.6
-142.5,149.8
-93.5,123.8
-76.1,138.1
69.3,34.6
-63.7,-36.9
-56.3,-41.7
-79.1,-41.4
-57.3,-41.6
-127.5,65.9
-71.1,145.0
78.8,8.6
-62.3,148.6
-56.2,-46.0
-67.7,-39.8
-65.9,-27.5
-61.7,166.0
-70.0,-35.0
-84.5,152.7
-71.3,-41.8
-51.6,134.0
-63.0,-33.9
-74.0,121.3
-75.4,-13.9
-55.8,-50.7
-76.8,-29.7
-93.0,90.1
-51.8,-52.2
-64.1,-51.8
-64.0,-51.4
-55.2,-52.1
-82.2,-13.6
-81.0,120.0
-56.8,-63.0
-61.7,-38.8
-123.4,124.7
-74.5,-32.0
-62.3,-50.2
-54.2,-49.9
-53.5,-62.9
-80.6,126.5
-59.7,159.8
-57.4,-28.5
-73.2,117.5
-143.2,153.9
-54.1,141.6
51.4,173.6
-162.3,143.1
-78.9,-176.1
-88.6,3.6
-60.2,-52.3
-132.5,137.1
-87.7,-38.4
-100.3,-17.9
-65.6,-50.3
-64.5,-55.4
-76.8,157.0
-95.1,19.5
-96.6,-1.8
-134.9,165.5
-66.5,-42.2
-82.1,169.7
-69.5,-33.6
-113.0,34.7
63.9,31.9
-60.2,133.7
-66.6,136.0
-133.7,140.7
-93.9,114.6
-79.3,123.7
-177.2,153.4
-89.7,136.9
-59.6,-42.2
-94.4,4.0
-91.4,18.0
-61.2,-34.9
-125.4,159.5
-69.7,-22.2
92.8,-165.0
-72.3,135.7
-130.4,134.7
-65.2,-40.3
-71.3,141.1
-56.7,-38.1
-62.9,-45.8
-80.0,158.9
-67.7,-48.5
-79.0,-15.2
-90.9,-12.1
-53.0,141.6
-75.4,-21.6
-53.4,-43.3
-60.5,-55.1
-66.9,-45.4
-58.2,-41.8
-121.2,166.9
-159.9,170.9
-66.2,-42.8
-159.2,168.9
-92.0,168.0
-59.2,123.9
-62.4,-35.5
-64.7,-37.8
-64.1,-37.6
-60.7,-41.3
-122.7,134.8
-60.0,-59.6
-71.9,-32.3
-64.7,-38.1
-115.6,121.7
-145.0,151.7
-75.1,154.8
-57.7,-64.6
-132.9,107.0
-91.8,104.2
-100.4,135.4
-78.9,155.0
-67.7,-54.4
-62.8,128.9
-89.2,134.2
-56.2,-46.4
-62.8,-31.2
-62.8,-52.2
-70.4,-41.6
-63.4,-32.5
-98.5,10.9
-121.4,174.8
-52.7,139.3
-62.0,-43.3
-56.3,-48.3
-55.2,-41.7
-72.6,-43.5
-106.8,-9.8
-130.6,144.4
-61.5,113.6
-47.9,146.8
-90.7,-7.0
-104.0,153.3
48.1,38.1
-81.0,122.1
-64.1,133.0
-98.8,96.6
-57.0,-52.2
-61.3,-44.2
-49.6,-42.6
-152.0,155.7
-43.9,143.1
-72.1,-32.6
-148.4,119.5
-62.2,-24.5
-78.9,147.9
-92.6,13.2
-69.7,-23.4
-117.8,142.8
-107.2,152.0
-67.2,-35.5
-64.3,137.1
-96.4,109.1
-76.4,161.7
-66.4,150.3
-108.1,140.8
-61.1,-38.3
-49.3,-47.7
-129.5,143.2
-54.5,-50.2
-83.5,-12.4
-70.0,-31.9
-57.6,-19.3
-67.8,130.8
-68.7,-47.7
-74.1,-16.8
-89.2,3.5
-68.0,-28.9
-65.7,-50.8
-49.4,138.9
-95.3,10.4
-55.4,141.6
-68.6,-41.1
-103.6,147.5
-57.9,-33.9
-56.9,-42.6
-52.1,-59.2
-78.5,18.5
-98.8,2.2
79.8,173.5
-52.3,-55.8
-52.7,-43.0
-130.2,126.2
-95.0,114.7
-134.2,149.2
-137.4,153.9
-53.8,-31.2
-98.9,-2.5
-110.9,153.7
-53.7,-36.9
-74.0,-15.1
-100.8,138.1
-49.9,128.3
-115.5,132.9
-65.7,-27.5
-111.9,149.3
-82.2,133.8
-107.8,86.3
-74.8,-20.8
-66.8,-52.1
-66.9,-25.3
-67.0,156.1
-59.2,-31.9
-131.4,158.5
-158.6,-178.3
-56.9,-35.3
-72.2,-46.1
-123.6,149.4
-86.7,98.9
-73.5,136.3
-108.2,4.6
-137.0,130.4
-54.1,-44.6
-53.3,-51.6
-62.8,126.0
-64.7,-46.9
-73.1,-25.5
-82.6,12.1
-61.2,-31.2
-112.1,107.1
-85.1,-7.1
-78.6,-0.4
-84.5,-10.1
-60.1,122.9
-164.0,174.9
-104.2,8.1
-118.6,-4.4
-60.8,124.8
-78.9,167.8
-116.4,80.0
-63.5,-43.6
-67.4,-35.6
-73.7,155.1
-72.3,-38.9
-97.5,4.9
-162.4,-174.5
-65.9,-30.9
-51.2,-55.9
-127.5,163.0
-49.0,171.3
-46.8,113.2
-122.2,110.2
-61.5,-46.8
-105.3,171.5
-167.7,166.7
-117.1,141.2
-135.0,146.6
-67.2,-38.1
-66.4,172.4
-115.4,114.2
-74.2,165.2
-95.4,113.1
-58.7,143.0
-60.4,118.4
-64.6,-40.4
-75.6,-30.9
-137.2,90.5
-109.7,109.9
-88.4,-8.2
106.1,-175.7
-71.7,158.5
-79.1,134.8
-130.2,151.1
75.9,-167.1
-51.5,-43.6
-50.5,-40.6
-50.8,-57.4
-88.0,-21.1
-59.3,133.2
-133.6,111.8
-178.8,173.2
-46.5,161.3
-66.5,-35.6
-106.8,105.6
-106.6,147.2
-125.3,158.1
-68.0,-33.8
70.3,161.5
-115.2,13.6
-55.2,140.1
-125.5,-1.0
42.8,58.9
-60.6,-53.0
-63.2,-51.3
81.7,156.5
-62.8,-31.9
-92.3,16.7
-75.0,146.2
-62.1,-40.2
-42.5,138.6
-162.6,-174.2
-91.1,152.8
-50.9,-34.2
-67.7,-25.0
-117.0,164.6
-124.2,149.4
86.7,-172.5
47.6,45.2
-60.4,-47.8
-140.3,128.3
-73.7,-17.4
-63.6,140.3
-71.5,-36.2
-108.2,119.8
-74.8,-29.5
58.9,37.1
-143.4,113.4
-68.0,167.1
-79.8,3.6
-70.7,-43.9
-141.5,149.9
-96.5,15.4
-128.4,140.9
-100.4,10.8
-72.6,-32.2
-57.5,-45.8
-64.3,-34.5
-125.0,-179.9
-108.4,104.3
-61.1,-49.1
-76.1,-5.4
109.0,-129.4
-114.9,165.0
-130.5,156.9
-113.5,109.0
-73.4,-40.5
-50.2,170.6
-63.2,-33.0
-59.0,138.5
-64.8,-30.2
-54.5,149.8
-60.0,-30.8
-82.2,155.4
-92.0,151.2
-82.5,-9.8
-108.5,151.6
-68.8,125.2
-68.9,143.8
-81.2,113.4
-66.7,142.5
-60.3,-36.3
89.7,-156.6
-57.7,126.1
-84.6,119.0
-65.8,-46.4
-59.3,-52.5
69.2,18.8
-120.2,121.6
-60.6,-52.1
-107.9,59.1
-97.0,-21.4
-73.7,136.0
-106.5,12.1
-106.9,144.8
-55.6,-50.5
-137.3,166.4
59.3,36.5
-65.8,136.5
-137.1,154.8
-148.3,163.7
-114.7,130.8
-82.7,174.4
-61.1,-54.7
-60.4,-46.8
72.6,22.2
-144.4,158.3
-151.8,130.8
-68.4,-42.0
-115.6,161.4
63.3,26.2
-62.4,-40.4
-61.8,-51.3
-126.9,125.8
77.0,23.5
-132.4,127.8
-59.6,-35.8
-56.3,-52.1
-48.7,130.1
-33.7,62.0
-67.7,134.8
-99.9,132.7
-88.9,-6.3
-93.5,-6.4
-78.2,112.3
-120.0,111.3
-71.7,-30.2
-70.2,-32.9
-65.6,140.6
-70.6,-42.9
-64.8,-30.2
-69.0,-33.9
-53.4,-67.0
-92.2,124.9
-63.3,163.5
-58.3,-45.7
-68.7,-38.5
-74.2,-58.1
71.4,36.9
-91.2,14.4
-97.4,15.3
-67.0,-39.0
-55.1,-38.1
61.1,42.7
-91.4,-3.0
-64.2,-30.5
-76.5,-8.2
-94.4,-30.1
-121.0,178.9
-43.8,125.9
-76.7,107.2
-79.5,-28.1
-77.2,161.7
-98.4,-12.3
-64.3,-33.7
-130.0,126.6
-76.9,-30.0
-95.2,114.9
-48.2,133.4
-140.3,135.7
-137.0,123.7
-73.6,-19.6
-86.0,133.7
-77.8,143.2
-77.1,-31.4
-132.8,127.5
-106.3,157.9
-93.3,-16.3
-67.2,-6.1
-139.0,154.3
-116.8,139.8
64.7,29.7
-100.1,151.2
-52.0,-48.8
-61.6,-33.9
-43.7,132.4
-110.7,33.6
-52.5,-41.4
-124.6,149.3
-135.7,148.6
64.5,53.6
58.3,164.1
-88.0,-11.2
-103.6,105.0
-66.9,-39.6
-122.0,125.7
-62.3,-34.7
-100.4,138.5
-103.5,154.9
-72.2,151.5
-91.9,-8.9
-122.5,41.1
-86.6,-13.8
-103.8,6.5
60.7,35.1
-76.3,-40.3
-58.1,-47.1
-56.8,174.6
-138.2,145.8
-54.2,156.8
-66.5,141.5
-64.6,-36.8
-83.5,-18.0
-55.1,-32.6
-69.4,-30.4
-70.1,119.1
-142.7,174.4
-114.2,16.9
-71.0,135.1
-59.2,-30.0
-115.6,148.7
90.4,174.4
-104.9,127.4
50.1,33.8
-74.4,-35.3
-139.1,149.6
-65.8,-20.8
-143.7,156.6
-133.6,121.5
-55.3,125.3
-64.2,-41.6
-69.8,-47.4
-147.0,122.0
-52.5,141.8
65.3,36.7
-68.6,-36.2
-59.9,-44.0
-146.1,99.7
-65.4,-37.5
-70.2,-34.7
-96.5,128.2
-114.2,23.6
-83.8,135.2
-56.5,-40.1
-65.9,-38.6
-66.4,-34.1
-80.3,-25.5
-177.8,156.1
-68.8,159.8
-65.7,-35.0
-92.3,-3.4
-148.2,-170.6
-70.6,-40.6
-77.2,-18.8
62.0,34.1
-76.4,159.7
51.0,60.1
-74.5,-29.8
-101.9,8.7
-55.6,-52.5
-104.8,8.7
-50.9,156.0
-70.9,143.9
-112.1,10.4
-54.9,-55.0
63.8,30.9
-61.7,-48.8
66.1,37.0
-119.6,117.4
-120.3,127.7
-65.1,-38.4
-145.7,152.5
-118.3,138.3
-56.4,-39.1
-101.9,114.8
-60.9,145.4
-79.0,109.6
-50.2,126.7
179.8,-167.7
-134.0,168.3
-70.8,137.6
-85.7,-4.4
-112.6,10.8
-67.5,-40.3
-59.9,-51.8
-58.3,163.8
52.7,27.9
-70.4,125.0
-70.9,-47.3
-48.3,123.3
-82.3,147.7
39.4,25.4
-69.6,146.7
-83.7,-20.2
-127.0,-1.5
-77.3,106.5
-64.7,163.9
-90.1,14.0
-65.0,-38.1
-136.8,122.7
-68.8,140.1
-119.1,146.7
-67.0,-34.8
-58.3,-39.8
-86.0,-2.5
-109.9,94.0
69.5,12.8
-64.6,124.7
-63.8,-43.5
-67.4,156.7
-78.8,103.9
-67.9,-20.6
-92.3,-14.8
-86.8,166.0
-132.4,144.5
-59.0,-37.6
124.3,171.7
-124.0,161.6
-57.4,-47.5
-80.7,151.1
-109.6,126.6
-71.3,-36.4
-52.5,-55.8
-68.9,152.3
-60.5,-45.4
-116.3,16.0
-81.0,-7.9
64.4,31.3
-61.9,-52.3
-101.3,100.3
-70.7,125.9
-119.4,139.9
-93.4,-16.3
-64.6,128.2
-57.3,-28.3
-71.4,-17.9
-61.9,142.6
-34.1,160.6
-62.3,141.1
-92.8,-3.4
-78.9,153.4
-91.7,155.5
-121.5,110.0
-96.3,120.7
-58.6,157.3
-97.5,-18.5
-70.7,-34.7
-61.4,122.2
-91.2,-17.5
-97.9,127.7
-72.1,144.1
-70.7,-42.5
-72.6,154.5
-68.5,-41.0
-127.5,152.2
-90.9,-9.4
-64.7,-31.3
-50.0,132.2
-58.6,-62.6
-78.2,130.0
-50.2,132.2
-60.1,-27.9
94.9,162.6
-65.7,-38.7
63.2,38.4
-66.4,-40.0
-119.6,134.5
78.2,3.7
-108.8,136.9
-135.6,151.5
-49.7,-69.1
-64.3,-31.6
-99.3,-8.0
-124.9,-176.1
-59.6,-36.7
-70.5,-30.9
-68.6,-40.0
-70.7,-20.2
-62.4,-40.5
54.9,56.3
-58.8,-49.0
-141.0,157.2
-66.7,-42.0
-85.6,0.5
-93.2,-33.7
-54.3,165.4
-57.4,112.8
-93.8,115.4
-58.0,-33.9
-62.1,-47.2
-83.9,151.1
-79.4,125.4
-91.7,12.7
-52.5,-48.2
-62.7,-47.2
-80.7,130.7
-133.8,72.4
-72.3,139.0
-93.7,-21.1
-99.0,124.4
-70.1,-40.3
67.7,26.3
-169.0,163.6
-51.1,-53.5
-67.0,-47.3
-93.2,126.5
-63.3,-25.8
-97.7,13.1
-104.9,9.2
-96.4,-10.9
-117.2,127.0
-68.0,-45.1
-138.7,131.5
56.0,48.4
-137.2,179.8
-81.7,115.4
-64.5,-44.6
-86.3,-1.2
-88.4,-6.8
-111.3,122.6
-51.8,-48.5
-49.5,-38.5
-119.9,148.9
-99.8,131.0
-57.9,-40.7
-80.7,137.5
62.1,23.5
-80.0,-6.4
-93.8,5.0
-101.1,139.2
-69.0,-15.4
-126.5,130.5
-92.5,163.9
-121.8,165.1
-69.4,151.9
-106.8,2.1
-146.8,155.8
-46.9,137.2
-41.0,128.4
44.6,33.8
-59.2,-51.1
-136.9,131.4
-143.4,117.1
-56.8,-45.0
-59.9,-57.2
-76.1,-23.4
-152.3,-174.4
90.6,-2.9
-91.7,154.6
-67.0,-21.1
-65.9,138.3
-70.1,132.1
-65.0,140.5
-86.2,-10.7
-59.5,-52.1
-75.9,158.3
-87.3,-25.1
-67.6,-40.5
-119.5,147.7
-68.5,-36.1
65.4,28.9
-100.3,97.7
-62.9,-51.1
-60.5,-40.7
-74.0,-50.6
-54.2,-47.8
-94.9,-17.2
-75.3,-39.7
-70.0,143.4
-92.5,114.5
-77.5,-20.0
-54.1,-45.5
49.4,54.0
-146.1,124.0
-64.3,164.3
-62.3,-47.3
-87.4,-14.5
-64.4,-43.2
-50.9,-35.3
-60.6,-49.9
-60.0,168.7
-62.3,118.6
-144.4,130.6
-85.9,-9.2
-161.8,-158.7
-54.2,-43.3
69.8,168.2
-105.6,123.5
-117.6,156.1
-87.3,-24.1
-123.9,15.8
-65.2,-50.3
-99.7,130.9
-77.5,7.9
59.6,29.6
-118.3,137.5
-65.1,177.7
-68.7,156.3
-54.7,-44.6
-76.1,-35.1
-67.8,-47.9
-88.7,142.8
-65.7,-44.5
-68.0,-53.8
-70.3,-33.0
-125.8,142.8
-169.4,164.3
-108.8,89.1
-75.9,138.8
-63.7,-33.1
-89.5,122.9
-154.4,160.3
-70.3,-45.5
-57.0,-59.5
-80.7,119.8
-64.6,-40.9
-92.6,1.2
-63.3,137.9
-53.3,-59.0
-71.7,-53.8
-130.1,106.1
-75.3,-35.3
-79.2,-3.9
-79.6,-13.1
-133.3,145.7
-86.7,-8.3
-70.7,-47.4
-97.9,-18.8
-115.7,129.7
-107.0,120.5
-67.1,-24.1
-54.4,-44.3
-109.3,129.7
-93.7,136.2
-74.0,-35.4
-55.5,-54.0
-73.0,-53.0
-69.9,-26.9
-77.2,-16.5
70.4,19.5
-85.0,-12.5
-88.1,27.9
-64.6,-46.4
-60.4,-39.2
-66.0,-45.2
-55.5,-34.9
-60.4,146.1
-62.9,-47.8
-53.0,146.6
179.8,135.8
-68.7,-38.6
74.3,174.1
-79.1,-9.9
-78.8,-18.6
-51.7,134.0
-64.7,-38.7
-76.5,144.0
-62.3,-40.4
-69.0,136.1
70.3,23.7
74.1,30.5
-55.8,-44.4
-110.7,11.9
-110.3,125.4
-58.8,-60.0
-63.5,-30.0
-63.8,155.8
-53.2,-47.2
-94.0,-11.9
-62.0,-49.5
-131.7,168.1
-133.8,30.9
-63.9,-34.7
-70.2,-45.3
-67.8,147.9
-58.1,-46.2
-52.8,-31.3
48.5,57.2
-53.3,-52.9
-66.9,-5.2
-50.5,141.8
-83.0,98.3
82.5,15.3
-81.2,136.9
-67.4,-46.7
-65.7,-40.5
-58.0,-53.7
-88.8,119.0
76.0,22.8
-73.6,-17.0
-121.6,111.1
61.2,44.6
-99.3,138.0
-77.4,160.3
-72.2,-34.1
-59.4,-56.8
-139.1,155.8
-63.5,-44.5
-122.4,129.6
-67.3,-20.1
-95.9,-6.7
57.1,25.7
-62.2,-37.0
-64.3,-42.5
-63.9,155.3
-71.5,-50.3
-68.2,-45.5
-51.9,131.5
-53.9,-49.5
-64.6,-22.4
-137.6,133.5
-108.9,125.3
-86.1,-1.0
-63.9,158.1
-72.8,-44.1
62.9,32.5
-110.7,131.6
-136.2,126.2
-71.1,-43.3
-121.5,23.3
-92.4,161.4
-55.5,132.8
-143.2,137.0
-127.7,143.5
-110.9,158.9
-150.3,132.1
-150.9,153.8
-111.3,141.6
-75.5,-35.9
-70.3,-35.3
-55.7,151.2
-87.2,-7.4
-62.4,142.3
-71.7,-59.4
-138.4,137.7
-117.3,156.7
-74.4,116.8
-58.5,-49.1
-108.9,115.4
-68.4,166.0
-67.2,113.1
-74.8,167.2
-69.3,-16.8
-52.8,-50.3
-75.2,135.1
-62.9,-46.8
-126.8,169.1
-140.9,135.4
-90.9,-0.7
-74.0,163.1
-122.5,111.8
54.8,45.7
-69.7,129.5
58.4,48.8
-103.9,149.4
-63.3,-42.7
-63.0,-40.6
-130.6,147.1
-62.4,-53.1
-137.2,171.9
-102.5,0.3
-65.2,-27.4
-71.9,-37.5
-56.7,-35.6
-55.2,-44.9
-78.0,130.5
-114.7,127.6
61.5,19.2
-110.1,3.3
-97.2,11.4
-51.8,-25.4
-51.8,-43.5
-119.2,172.3
-75.8,-47.8
-92.8,141.1
-92.6,-0.5
-74.4,147.0
-57.6,131.3
-76.6,174.0
-68.7,139.6
-57.5,-56.1
175.0,175.8
-133.4,59.1
-58.6,131.3
-94.8,148.7
-100.4,146.0
-56.8,-47.0
66.8,29.6
-63.8,-51.5
-53.5,-42.5
-47.7,141.5
-60.1,-36.6
-51.8,-54.9
-61.4,-46.7
-69.0,154.0
-67.1,-35.7
-119.7,93.5
-77.7,158.4
-62.6,-44.8
-63.0,-47.4
66.3,23.1
-58.9,144.9
-56.8,137.3
-148.2,115.6
-61.7,146.1
-65.6,-30.2
-69.6,-32.2
-72.6,138.0
-76.0,160.2
-62.9,-71.5
-59.7,-50.1
-86.5,161.0
-50.0,-56.7
-61.3,140.9
-79.2,142.2
-89.8,111.0
-63.0,166.7
-101.7,119.4
-108.9,133.1
-85.9,127.0
-55.1,-44.9
-115.9,15.1
-129.8,135.6
-70.4,-46.0
-70.4,-26.6
-100.3,133.8
-63.9,-44.5
-70.5,-42.6
-71.5,-31.9
-94.1,25.9
-131.2,157.9
-80.1,-1.2
-55.9,146.1
-62.6,133.7
-54.9,-33.9
-47.5,-52.9
-56.7,-43.6
-54.3,-44.9
-130.6,114.3
-87.6,-1.6
-156.2,167.8
-167.1,140.6
-79.4,-30.0
-68.3,0.4
-111.7,8.7
-75.7,-31.8
-110.1,108.3
-70.4,-34.2
-52.2,-39.9
-83.9,128.6
-56.5,-49.9
-69.0,156.4
-109.6,122.0
-69.6,-34.6
-56.8,140.8
-93.7,130.3
-160.5,178.2
-91.5,-28.8
-62.8,143.2
71.4,21.9
-66.8,149.4
-73.7,144.0
-75.5,-18.6
-68.7,-47.1
-64.6,128.4
-150.6,137.9
-91.3,-11.3
-65.1,-38.7
-64.8,-50.6
-53.0,-55.2
-131.1,133.9
-103.0,108.3
-76.2,108.8
-67.3,-44.6
-98.9,138.0
-84.6,-17.3
-54.1,156.4
-62.0,-45.4
-62.0,-40.0
-87.1,152.5
-58.4,-37.5
-134.4,177.5
-80.1,-9.9
-57.7,-57.7
65.4,18.8
-76.2,-30.7
-62.4,-37.4
68.6,16.1
-59.6,-41.0
-66.9,-46.3
-71.3,-38.5
-90.7,-5.3
-83.7,0.8
-66.2,-34.7
-93.0,4.6
-68.0,-36.4
-117.6,117.9
-65.4,120.8
-143.5,154.3
177.6,154.2
-75.3,-14.7
-62.1,-42.5
-57.4,-41.7
-67.3,126.2
-59.1,-29.5
56.5,170.1
-102.3,143.1
-61.9,-44.8
-66.5,136.0
-59.3,-51.7
-65.1,-15.0
-74.5,162.7
-56.9,-38.3
-112.0,142.8
-72.5,-44.2
-112.7,134.7
-87.6,-39.6
-129.6,136.3
-63.6,-9.6
-64.4,-47.5
-111.4,118.0
-142.4,103.4
-61.8,-57.2
-76.1,150.4
54.1,43.3
-67.9,168.7
-78.1,122.0
-87.6,142.6
-74.4,152.9
-61.7,-35.7
-69.8,147.5
-114.7,125.5
-61.4,-50.3
-67.4,-39.3
-71.9,149.0
-128.7,131.5
-52.5,-36.5
-160.6,144.6
-126.3,141.0
-65.1,157.7
-68.5,-42.6
-75.4,150.0
-69.9,-44.1
-92.7,6.0
-101.8,-10.7
-119.3,71.5
-67.3,-38.4
-84.7,170.7
-56.0,-46.4
-63.7,-41.3
-56.8,-54.4
-135.4,130.7
-60.3,-52.3
-53.8,-54.7
-109.2,134.8
-58.9,-41.2
-114.0,-9.5
-53.0,-47.4
-70.4,156.6
-73.7,30.8
-62.4,-36.9
-126.2,140.4
-74.1,-38.7
-79.8,125.1
-62.5,-27.5
-77.2,-34.3
65.5,27.0
-87.3,103.0
-86.0,-29.5
-74.8,159.0
-53.7,-48.8
51.6,140.3
-65.5,-46.7
-64.3,-32.9
-72.7,-33.1
-60.9,-51.5
-86.7,-3.6
-51.3,134.1
-134.0,75.0
-62.6,-43.9
-155.8,120.4
-97.7,-19.4
-150.9,165.4
-128.2,19.2
-69.8,-27.5
67.1,42.7
-61.3,132.0
-58.5,-39.7
-105.0,140.4
-125.2,156.9
-62.4,-37.6
-71.7,-57.4
-76.7,146.6
-155.6,146.8
-67.8,163.9
-74.8,153.3
-153.6,146.8
-83.5,17.4
-55.6,-46.7
-91.2,-19.9
-93.4,8.7
-140.6,111.7
-61.2,132.0
-79.5,-36.6
-51.4,-48.0
-89.4,169.1
-71.9,-27.4
-96.7,-9.5
-69.6,-45.6
-72.6,-32.9
-65.1,-35.8
-55.5,-45.0
-153.8,-176.1
-114.5,123.6
-63.5,-43.3
-57.0,127.9
-55.8,124.9
-94.0,143.0
29.5,71.7
-102.1,147.1
-77.7,136.6
-91.1,142.1
-112.4,158.3
-65.9,-44.9
-62.1,-33.5
-125.9,125.0
-64.5,-45.7
-71.4,-35.5
-63.8,-24.5
89.1,131.8
-67.6,-31.0
-86.3,-16.6
-55.9,136.8
-121.4,126.0
-90.5,1.3
80.9,6.9
-97.8,26.6
-103.0,127.7
-56.5,-38.9
-66.5,-36.1
-64.8,141.4
-55.8,-35.9
-147.6,148.4
-115.3,156.4
-120.9,95.4
-77.0,132.5
71.2,33.0
-57.4,-61.1
-76.8,-28.6
-70.2,-23.5
-53.6,154.3
-78.7,174.6
-59.4,-47.2
-63.0,116.3
-54.1,125.6
-62.8,-40.4
-132.6,146.8
-97.9,79.9
-132.2,156.4
-46.8,-55.8
-107.3,13.9
-63.4,-42.2
-58.2,-47.6
-58.6,-59.3
-63.6,-17.3
-79.1,109.6
-71.4,-40.8
-66.8,-43.6
-65.0,-34.2
-49.5,-55.2
-97.2,96.4
-70.5,132.1
-62.3,-44.9
-51.8,-53.1
-80.3,-6.4
-63.5,-33.6
-108.8,103.6
120.2,175.6
-61.7,-47.1
-65.7,-37.7
-133.9,148.9
-64.3,-42.9
69.1,26.2
-73.6,132.5
-131.7,142.5
-71.9,-29.5
-125.4,84.3
-134.3,128.4
70.7,29.0
-101.3,13.3
-65.6,137.2
-115.4,161.2
-57.6,130.9
-164.2,160.5
-57.5,-24.8
-59.3,-50.9
62.5,179.3
-98.4,132.2
-114.5,121.7
-129.6,156.1
-117.4,129.4
-66.6,-32.5
-97.6,154.6
-65.2,-42.6
-70.3,-33.3
-60.9,-42.1
-64.0,-49.9
-67.8,-26.7
-60.8,-53.6
-47.2,177.7
-56.7,116.1
-59.2,-34.2
-83.2,149.4
-135.9,132.4
-72.6,-27.5
-71.8,-25.6
82.7,178.4
-65.1,-53.5
-130.8,147.5
-112.6,111.8
-66.1,-48.6
-139.6,147.7
-70.5,-42.2
-71.3,-33.4
-77.5,-29.3
56.6,37.6
-102.5,15.8
-61.7,-48.4
-127.1,145.1
-73.3,125.3
-106.2,153.3
-98.0,-23.6
-61.3,131.1
-72.9,-37.7
-90.1,141.4
-67.9,158.1
-110.0,-8.8
-76.4,158.1
-64.5,-37.4
-109.8,123.5
-92.7,-26.1
-65.9,-47.0
-70.1,-33.2
-65.6,-34.6
-57.0,-45.7
70.8,38.2
-76.0,-29.1
-81.0,-15.5
-94.6,133.1
-99.9,-0.1
-71.9,-32.6
-89.2,122.7
-60.8,140.8
-165.7,147.6
-68.4,-31.7
-50.7,-53.4
90.2,170.4
-76.2,5.8
-112.8,118.9
-75.0,-10.1
-100.2,125.9
-97.4,-11.4
54.3,27.8
-91.1,-29.9
-75.1,132.4
-61.4,-49.5
-63.2,-38.4
-131.1,153.8
-90.7,107.3
-142.1,156.5
67.3,20.8
-68.8,131.7
-60.7,134.3
-64.9,169.2
-107.3,156.5
-66.5,-33.5
-113.6,166.7
-135.3,147.4
-127.1,130.8
-68.5,163.0
-59.5,-37.9
-146.9,144.2
-66.6,-29.8
114.3,-177.4
-137.8,119.4
-83.9,137.5
-41.1,137.6
-77.9,151.5
-40.1,164.3
-77.1,-39.4
-62.8,-44.5
-79.0,138.3
-143.8,93.1
-62.5,-46.8
-51.9,-45.4
-71.7,-34.1
-67.2,134.2
-46.4,158.9
-71.4,155.8
-61.4,156.4
-67.7,-31.3
-76.5,-34.3
-64.4,-45.7
-124.9,148.7
-109.5,120.7
-120.1,143.4
-124.4,158.6
-84.7,-28.9
-72.3,-8.9
-108.1,55.1
-66.7,162.0
-74.6,132.2
-59.7,137.9
-116.9,136.3
-111.6,124.1
-65.1,-24.3
-61.8,-49.3
-59.0,116.0
-63.9,-42.8
-63.8,-41.0
-101.1,124.6
-77.2,-43.1
-99.3,-12.8
-76.2,167.8
-111.4,92.5
-61.1,-38.3
-98.2,2.4
-70.3,-49.6
116.6,173.7
-62.9,-38.7
-61.3,-44.2
-58.7,-46.9
-64.7,-35.1
-57.8,-43.4
-78.0,-5.3
-129.2,150.6
-60.8,-31.9
-62.7,-23.8
171.2,169.5
-135.0,155.6
-54.8,-45.4
63.6,25.3
-64.9,143.6
-67.0,-18.1
-55.3,-42.7
-129.9,127.6
-64.0,145.9
-53.8,-45.2
-79.3,135.4
-97.2,-7.6
-54.0,-38.0
-63.9,-42.0
-60.3,-44.1
74.1,21.4
-67.0,-32.8
-69.8,-39.2
-74.3,-30.1
-71.1,7.3
-105.0,20.7
-50.1,-48.9
-80.8,151.7
-64.8,173.4
-141.1,130.0
-62.6,-42.5
-139.6,141.0
-64.1,-49.9
-66.4,-46.1
-58.4,-54.0
-52.8,-43.2
-66.3,2.0
-146.2,122.2
-53.6,143.1
-147.5,133.5
-74.4,-31.7
-123.3,103.5
-110.8,121.6
-64.5,130.7
-76.3,-34.6
-112.0,108.2
-132.9,145.3
-71.2,172.7
-89.1,130.5
-94.9,138.6
-93.8,105.6
-141.0,138.8
-54.8,-48.4
-98.5,117.5
-66.9,-36.2
-65.5,-22.8
-82.6,-0.4
55.8,33.9
-70.8,137.5
-171.8,-179.9
-71.9,-28.9
-64.4,-45.2
-67.0,-52.9
-82.6,0.1
-60.4,-40.8
-168.4,154.7
69.9,12.3
-84.2,-8.5
-58.1,-52.3
-114.8,132.0
-92.5,-11.9
-130.6,156.0
-60.6,-48.0
-155.5,174.4
-53.1,-37.3
-59.4,138.1
-67.5,-48.9
-77.4,149.5
-133.0,150.7
-65.5,-27.2
98.0,179.2
-51.1,-56.2
-57.2,-49.0
-83.4,-9.3
-104.4,14.2
-55.3,136.7
-59.6,-54.8
74.3,20.2
-69.2,-31.2
-93.8,-50.1
-69.3,-33.5
-80.8,156.3
-71.6,-38.4
-68.3,-44.5
-55.0,-57.1
-116.2,110.6
-58.8,-46.2
-100.1,122.7
-51.9,138.3
-60.0,-30.4
-71.0,-35.8
-95.7,171.0
-75.0,147.4
-72.4,147.8
-121.0,159.2
-76.4,158.8
-155.9,-178.9
-63.0,-45.4
-61.0,148.5
-141.1,147.8
-82.2,-25.5
-64.2,-50.9
-81.2,-5.3
-50.0,-60.1
-59.6,-22.4
-60.8,-54.1
-74.8,-5.2
-118.8,126.4
-52.0,-56.9
-120.2,126.5
-53.5,122.8
-59.8,116.9
-100.4,-14.6
-73.1,153.8
72.5,8.4
-167.9,172.2
-121.5,131.5
-68.3,-35.2
-47.4,157.1
-65.7,138.7
-106.3,147.7
-77.1,148.7
-61.6,-44.2
-55.1,130.7
-61.8,-48.1
-122.4,143.4
-61.5,-67.6
-57.3,133.1
-63.8,-43.5
-90.4,0.1
-77.5,-18.2
-59.9,-26.2
-138.9,-156.2
-134.8,130.6
-137.5,151.5
-66.6,-46.6
-60.5,-43.1
-92.2,-7.9
70.6,20.1
-104.9,-7.9
-74.2,131.0
-66.3,152.0
-63.2,-57.7
-66.1,-49.0
178.3,151.5
-133.8,132.5
-54.2,-49.6
-73.9,145.0
-106.1,135.8
-60.9,-42.3
-98.4,-5.9
-57.1,-50.2
-70.8,137.9
-63.7,-48.6
-68.6,-19.8
-55.9,-42.7
-73.3,-37.9
-114.0,145.1
-69.3,-43.3
-65.9,-35.2
-65.1,-34.7
-80.0,-19.7
-81.0,16.3
-74.9,-53.5
-71.3,157.4
-99.2,-172.8
-113.4,-6.4
-59.5,-57.1
-86.8,169.8
-89.8,-30.1
-107.6,155.6
-79.7,169.1
-50.2,-36.5
-71.7,-37.7
-111.8,142.6
-92.3,110.9
-46.6,-58.9
-59.3,-49.8
-116.0,117.9
-70.9,-35.6
-59.0,144.1
-46.0,-56.2
-116.9,147.9
-75.1,157.3
-82.4,135.8
-51.6,-41.0
-102.1,113.8
64.5,167.6
123.5,175.1
-110.7,1.8
-54.3,-44.4
-171.1,139.9
-65.0,-34.4
-107.2,142.1
-152.6,145.9
-74.0,-17.5
-60.5,156.3
-58.1,-40.8
-96.0,129.3
-78.2,101.9
-80.0,143.1
-64.7,-22.4
-97.7,-10.5
-119.9,99.0
-62.9,-39.7
-88.7,166.2
-56.4,-49.7
-58.4,-52.9
-89.4,-33.7
-45.0,119.5
-125.2,114.9
-62.1,-48.3
-62.9,138.0
-61.8,-41.9
-58.8,-45.9
-50.6,141.7
-101.1,133.6
-108.2,131.6
-85.5,-3.5
-100.4,109.2
-165.3,128.1
-91.9,-24.3
-52.6,164.3
-81.2,128.8
-60.6,-41.6
-57.8,-38.9
-124.8,135.9
-61.2,-23.4
-85.2,137.6
-93.3,141.9
-125.0,165.4
-122.0,140.6
-108.4,125.7
-71.2,149.0
-54.8,-40.6
-117.3,118.1
-123.2,132.1
-61.2,-49.9
-104.2,21.2
-110.3,141.7
-60.0,-48.8
-95.5,2.1
-64.0,130.1
-94.6,157.4
-117.8,152.9
-82.3,117.8
-73.2,154.0
-76.7,-33.0
-66.4,-38.1
-133.2,166.5
-61.9,-51.3
-72.5,126.1
59.0,43.9
-78.3,117.0
-69.5,-39.2
-50.4,147.5
-67.7,-35.1
-61.4,148.8
-105.6,128.7
-81.3,137.2
-128.9,137.1
-72.8,-41.1
-66.1,151.8
-64.1,-36.3
-121.4,120.9
-62.0,-50.8
-60.1,-45.3
60.1,3.7
-58.4,-44.7
-57.8,164.7
-129.2,175.7
-119.4,139.3
-75.7,142.1
87.1,170.6
-152.8,165.7
118.4,152.0
-116.8,127.7
-107.7,150.9
-142.1,155.5
-59.1,-49.5
-90.7,131.3
-97.5,-2.5
-133.9,128.4
-84.7,151.7
-128.7,139.1
-52.7,-61.6
-78.8,102.0
-78.5,142.3
-110.2,76.6
-95.2,11.0
-70.2,-39.0
-106.7,158.3
-47.9,128.8
-77.2,3.3
58.1,24.5
64.4,28.3
50.0,54.1
-82.9,-38.5
-55.9,-34.6
-132.8,139.3
170.4,167.4
-135.9,164.4
-71.8,156.0
-140.2,176.0
-101.3,-2.2
-69.7,-19.5
-80.2,140.9
-58.5,-34.1
-64.0,-34.5
-128.7,144.2
-108.2,128.2
-60.5,-25.0
-108.1,113.6
-102.5,-9.8
-66.3,-51.5
-54.7,-59.5
-59.2,-48.3
-105.7,135.7
-113.5,15.2
-65.1,141.5
-61.4,-45.0
-131.6,104.3
-74.1,135.0
-63.9,-40.1
-67.6,137.9
-65.8,-32.4
-110.6,142.5
-132.0,145.6
-62.4,-37.6
-69.6,-41.6
46.8,42.5
-71.1,148.2
-118.1,112.4
73.2,23.2
-56.5,-54.2
73.3,10.9
-94.6,131.6
-75.0,136.9
-61.9,-44.6
-63.9,-31.2
-104.5,130.6
-97.9,5.2
-55.8,-48.7
-71.1,-32.7
-61.3,-42.4
-71.5,147.0
-143.7,175.5
-64.1,158.1
-72.5,-22.3
-76.2,138.3
-65.9,-38.3
-84.0,-9.4
-47.1,128.1
84.4,-176.9
-81.2,-15.5
-68.2,-27.3
-76.8,-26.8
-55.9,-55.1
-114.5,138.9
82.9,-161.1
60.9,23.5
-123.2,-173.0
-67.4,-38.8
-66.0,-40.7
-127.1,150.0
-53.2,-36.4
-50.0,-53.4
97.6,-165.7
-51.6,-49.1
-54.3,-43.0
-68.6,162.1
-62.1,122.6
-81.4,154.6
-109.7,7.6
-78.5,145.2
-84.9,5.5
-137.7,156.7
-150.3,141.8
-68.0,152.9
-58.4,140.1
-153.3,177.3
-57.4,-49.5
-59.6,-37.7
-68.5,7.8
-55.9,164.3
74.9,21.2
-70.7,-22.9
171.6,161.3
-106.2,133.4
-70.5,138.0
-54.9,-44.2
-121.2,101.1
-51.7,-66.7
-66.0,121.5
-92.9,151.8
-79.2,128.6
-62.5,-64.2
-57.5,-51.2
-61.3,-44.8
-67.0,139.9
-95.8,138.4
-94.3,138.1
-91.8,0.5
-59.5,148.5
-52.2,-51.1
-108.9,139.0
-48.9,-55.2
-77.1,-20.7
-67.3,-12.6
-105.3,140.0
-84.7,158.7
-56.3,-46.8
-63.8,-46.9
-68.2,-30.0
-51.8,-37.2
-89.0,-10.7
-133.6,85.6
-83.3,121.8
-77.4,119.5
-73.2,107.8
-60.0,145.2
-57.3,-36.5
-115.6,128.5
-65.6,-62.5
-96.6,136.5
-66.7,-34.1
-67.1,-43.2
-61.2,127.5
-61.8,-53.8
-63.1,145.3
86.3,-155.2
-80.4,-5.3
-60.3,-40.5
-57.2,156.6
71.7,32.3
-52.7,-42.4
-54.2,161.4
-71.8,-49.4
-67.0,118.6
-59.1,150.4
-65.3,-24.2
-74.9,-41.7
-140.9,147.4
-63.4,116.0
-120.2,109.8
-124.3,112.2
-132.7,120.9
-76.0,-30.3
-69.6,-49.3
-58.0,-42.3
-102.2,152.9
-50.5,124.1
-50.6,148.8
-65.3,-33.3
-120.8,153.6
-73.6,144.4
-67.8,-29.3
-76.7,175.4
-76.0,-21.1
-61.7,-37.4
-103.7,113.9
-63.9,-46.3
-80.3,166.8
-65.1,-50.0
-61.2,-54.6
-68.2,-32.6
-72.0,138.6
-57.7,-43.9
-63.0,-46.6
-71.2,-31.0
-70.9,138.4
-58.7,-35.7
-62.9,-44.7
-64.2,-57.5
-119.1,119.2
-71.1,-3.6
-117.6,133.4
-130.1,151.6
-135.3,143.2
-80.3,-19.4
-54.9,145.6
-73.3,132.8
-68.9,136.4
-141.1,153.9
-66.2,145.4
-115.7,46.9
-58.8,-46.4
-121.2,139.8
-94.3,-10.5
-65.9,130.2
-106.8,25.2
-59.0,142.5
-52.4,123.8
-103.5,14.1
-60.1,-47.5
-127.4,148.2
-107.5,137.0
-86.2,156.5
-63.9,-45.5
-137.3,148.5
-64.6,-20.0
-77.2,133.0
-109.9,110.7
-105.8,137.5
-126.1,151.9
-65.0,-54.0
-66.9,-39.2
-75.0,151.3
-154.8,129.8
52.6,54.3
62.9,30.7
-82.1,92.9
-60.2,114.2
-55.7,-35.8
59.0,28.9
-105.9,152.6
-82.8,-9.0
-55.4,154.6
-76.4,145.1
-128.9,146.4
-94.8,134.5
-76.4,-25.9
-68.5,-31.6
-76.9,-29.2
-66.7,-55.3
-71.0,152.1
-51.3,-52.6
-68.5,-45.8
-156.5,143.5
-111.2,146.0
-102.3,116.3
-133.0,140.8
-116.0,173.3
-66.2,132.8
-111.9,159.2
-128.1,130.9
-117.4,141.8
-61.3,128.0
-57.9,-54.4
-79.6,12.5
-52.5,-35.6
-136.3,138.8
-58.8,-43.2
-97.2,-9.9
-133.0,105.0
-62.5,165.0
-137.3,149.8
-117.8,164.0
-68.8,-49.4
-67.8,-31.0
-149.6,158.1
-101.5,110.8
70.8,170.0
-57.6,-48.2
-122.8,34.8
-59.6,-36.7
-108.3,139.5
-69.6,138.2
-61.4,-31.2
-116.4,11.1
68.2,14.4
-83.6,139.9
-68.0,153.6
-124.2,144.5
-82.2,-11.5
-57.4,-34.0
-76.5,-27.0
-97.6,161.2
-57.5,-35.8
-61.4,127.1
-99.8,9.8
-80.9,-28.0
-67.1,134.6
-60.4,-36.2
-134.9,125.2
-84.9,149.3
-117.4,141.3
48.9,41.2
63.9,29.2
-64.7,-49.8
73.7,-179.4
-152.4,138.2
-103.8,4.2
-64.5,145.1
-77.2,132.3
-61.2,-35.6
-145.9,152.8
-59.6,-48.5
-134.4,149.8
68.0,32.5
-54.9,152.9
-73.5,-41.1
-62.3,-40.0
-109.0,132.9
-61.0,-36.3
-72.9,135.0
-54.5,119.2
-75.2,116.7
-63.7,-29.1
-133.0,134.8
-62.1,-32.5
-130.4,159.7
-68.4,5.9
-99.5,140.4
-56.5,-57.2
-58.2,-54.4
-62.6,128.4
-113.2,144.1
-101.3,151.4
-141.8,164.2
-98.8,-11.0
-66.9,-33.9
-58.6,-56.8
-58.3,-34.4
-64.5,-45.3
-90.4,-0.3
-128.8,139.1
-113.1,121.4
-53.0,150.1
-64.7,-41.1
-118.1,131.1
-65.7,-42.9
-146.5,170.7
-102.6,8.9
-57.3,-31.8
-109.0,131.4
-100.6,19.3
-64.5,146.7
-64.2,-28.3
-107.5,130.0
-86.5,144.4
-55.7,-50.5
-63.2,-40.2
-94.7,14.2
-150.1,162.6
-57.2,-40.9
-70.8,147.9
-84.7,-176.0
-138.7,143.9
-158.1,171.9
-66.9,-50.8
-134.9,159.2
-61.5,145.4
-52.4,110.7
-81.0,-23.6
-77.1,117.8
98.8,168.4
-55.1,107.4
-60.8,77.9
-126.6,95.7
-66.1,142.3
-44.8,-60.7
56.5,29.1
-73.2,126.6
-62.8,143.0
-164.0,-172.6
-81.6,-10.9
-59.2,-50.4
-52.4,-35.6
-100.8,122.7
-91.6,113.0
-125.6,158.2
52.4,32.6
-59.8,-45.8
-120.4,130.2
-74.7,-34.9
43.6,59.7
81.0,30.6
-117.1,149.4
-108.3,12.5
-63.7,-42.8
-68.2,127.5
-67.7,132.6
-54.1,142.5
-79.7,2.9
-56.0,140.8
174.0,173.1
-90.8,136.1
-97.2,-8.2
-123.1,110.6
-91.9,-25.8
-67.1,-51.3
-62.2,-33.6
-63.4,139.1
-71.5,-31.9
-59.3,-59.3
-64.2,-24.6
-52.3,144.3
-57.2,172.7
-55.4,-34.3
-75.0,154.7
-60.2,-33.5
-120.1,122.4
-72.9,117.7
-59.3,-49.7
-53.7,-53.2
-110.9,115.1
60.8,38.3
-77.6,134.7
-78.8,130.2
-122.2,156.2
178.4,-177.4
-55.3,120.9
-112.9,153.6
-115.5,106.8
-84.6,152.1
-68.3,155.1
-139.0,125.6
-75.7,-34.6
-68.4,-31.9
-65.2,149.4
-67.9,117.3
75.4,134.8
-93.3,-6.9
-114.4,142.2
-55.2,-52.6
-74.4,156.8
-57.5,-34.7
-63.8,143.5
72.9,4.1
-61.0,-50.8
-67.0,-21.7
-60.6,-40.0
-64.5,-53.8
76.4,22.7
-59.2,160.0
63.1,52.1
-119.1,105.6
-61.3,-49.2
-59.4,-31.3
-69.5,-43.0
-61.3,-30.1
-87.2,155.4
-63.5,130.6
-88.0,-28.4
-87.8,115.8
-59.5,144.7
-80.8,103.1
-63.1,-49.2
-79.2,8.6
-56.9,-43.0
-76.3,-24.3
-56.9,-41.7
-150.0,124.3
-77.1,121.9
-94.2,-14.7
-130.0,142.3
-115.9,117.3
-63.5,-43.9
-63.3,-43.9
-53.1,-36.7
-52.1,-46.1
-87.8,-3.6
-56.0,-50.9
66.3,34.8
-102.0,149.2
-125.0,126.3
-61.4,-40.0
-142.0,-167.1
-66.5,-55.7
-51.8,-49.6
-73.5,-25.0
57.7,25.7
-84.8,147.1
-51.8,-36.9
-152.0,136.3
-96.2,130.8
-64.7,-31.0
59.2,44.0
-75.6,133.1
-42.9,-46.0
-62.0,-41.8
-59.1,129.0
-64.1,-43.5
61.0,33.5
-59.8,151.0
-58.8,-43.2
61.7,35.1
-69.0,-34.6
-96.9,106.1
-56.0,-40.2
-108.4,123.4
-55.5,-49.5
-82.9,18.0
-72.7,-52.9
-48.9,-49.5
-114.7,109.5
-53.8,-43.8
-66.9,-35.6
-97.4,124.5
-74.1,-39.9
-60.1,-39.7
-59.4,-52.7
-48.9,-45.9
-122.8,159.3
-55.6,159.0
-58.4,-39.7
-71.9,-52.5
-133.1,126.5
-54.2,-39.2
-113.8,152.7
61.8,20.5
67.3,27.7
-68.6,-32.3
-120.6,152.5
-58.9,-45.1
-87.9,1.2
-58.4,-43.9
-60.6,151.4
-78.1,-28.4
-65.1,160.8
-61.1,-48.3
-84.6,154.9
-128.8,151.7
-62.6,-43.9
-113.7,137.6
-72.7,-47.1
-68.4,-44.3
-130.9,170.7
-63.0,-35.3
-78.1,-52.9
-100.4,160.3
-68.8,-41.0
-85.1,-14.5
-104.5,137.6
-113.8,150.7
-54.2,-54.4
-65.5,175.1
-71.0,122.6
-79.7,133.7
-67.0,-42.7
-119.8,138.3
-71.4,96.7
-73.2,-42.1
-58.0,-51.1
-61.1,-39.9
-65.1,-48.1
-64.1,-43.9
-67.4,121.9
-65.0,102.7
168.2,174.0
-51.0,-49.0
-54.6,-49.5
-84.0,117.0
-56.4,-47.7
-86.8,-14.8
-72.3,-27.7
-117.2,133.6
-88.1,-10.6
-74.4,133.3
-65.8,-39.6
-51.2,-55.4
-81.8,141.6
-62.0,-41.4
-82.0,-22.0
-112.5,57.3
-91.1,111.4
-69.1,-41.1
99.7,-155.0
-140.3,127.1
-86.0,139.4
-54.3,150.2
-48.8,-42.8
-63.9,-37.2
58.4,49.3
-83.5,-15.3
-59.6,128.9
-78.1,-44.8
-68.7,157.9
-132.3,138.9
-97.3,23.1
-55.7,-47.5
-60.6,-55.6
-131.2,126.8
-60.7,159.1
-52.5,161.5
-83.2,170.4
-89.3,120.9
-58.6,-35.0
-70.3,-40.7
-85.8,156.1
50.4,39.5
-59.0,-46.2
-81.4,-17.1
-113.5,131.7
-64.7,-53.7
-73.4,146.4
-69.4,-29.4
-113.3,154.5
-93.1,112.6
-69.1,-40.7
89.3,170.0
-61.7,-29.4
-154.6,172.0
-76.8,132.3
-66.6,-40.4
-56.0,-32.0
-61.1,-53.3
-54.2,-46.2
-78.6,-20.6
-148.7,168.9
-147.8,53.1
46.3,69.8
-53.2,-56.3
-114.5,108.3
-115.8,129.6
-74.4,-33.4
-148.4,132.8
-129.1,162.6
-102.1,120.9
-104.2,6.5
-66.5,-28.8
-65.9,-34.2
-56.3,-36.3
-134.3,101.8
-66.8,-38.5
-59.1,-39.7
-115.1,133.3
-57.6,-41.1
-54.5,-38.3
-64.7,-22.3
-165.7,178.9
-97.1,123.0
-129.8,105.2
-143.9,128.9
-57.9,140.9
-134.9,131.2
-83.0,125.7
-60.7,-40.0
-65.6,-39.6
-71.2,-38.5
-120.2,130.0
102.2,178.9
65.5,30.1
-51.1,-52.5
65.5,27.2
-118.4,12.6
-126.1,162.4
-115.1,130.9
-79.0,147.5
-166.1,148.5
-65.0,-35.0
-58.1,-43.1
-103.4,6.6
-75.1,-18.7
-80.5,-44.4
-70.8,-27.3
-77.9,-21.6
-63.0,-53.6
-71.4,151.2
-44.2,157.0
-66.2,-41.7
-55.2,-43.8
-67.8,-49.9
-64.8,-42.1
-138.5,145.4
-60.4,-46.0
-77.0,131.2
-89.3,159.8
-69.2,-23.7
-63.6,-23.9
55.3,41.6
-71.7,-34.2
-79.7,-23.0
-144.7,135.0
-61.0,-40.5
-121.2,123.0
-70.4,-42.3
-85.6,-9.0
-62.7,-52.0
-67.0,151.4
-62.0,-40.0
-62.6,-36.7
-57.8,-53.9
-79.1,145.7
-133.2,136.4
-65.4,140.3
-63.9,-23.6
-70.6,169.2
-152.0,116.6
-111.8,116.5
-61.7,-52.1
-106.1,-19.9
-59.0,-42.0
-105.8,144.0
-100.1,154.2
-50.1,-43.8
70.7,10.7
-88.3,98.7
-103.7,9.5
-48.9,-51.2
-56.8,-51.8
-62.9,143.7
-79.9,-30.4
-73.7,141.7
-69.1,6.4
-70.0,-45.8
-62.4,-50.7
-141.3,170.6
-156.2,69.2
-61.6,-39.3
-130.9,143.0
-115.3,131.0
-69.8,134.9
-49.0,-35.9
-64.1,-44.0
-56.3,-45.4
-61.4,-39.2
-64.1,153.3
-108.6,126.2
-119.6,133.7
-66.7,-23.7
-167.2,149.3
-66.4,-23.0
-72.2,-24.8
-66.6,-39.0
-166.2,129.6
-60.8,-43.7
-107.6,133.3
-64.1,-24.3
-66.2,128.3
-51.4,-51.6
-78.2,-19.8
-65.3,-34.7
-143.4,147.4
-53.4,-47.9
-83.7,153.0
-158.4,144.6
-126.7,149.6
-96.8,-12.3
-123.2,113.2
-63.3,-53.6
-121.6,90.8
-60.7,-40.1
-79.6,154.3
-147.3,125.6
-80.6,-18.1
-53.2,-37.3
-64.8,-43.4
62.9,167.1
-83.5,-5.8
-115.1,167.8
-60.2,-46.2
76.3,11.4
-74.0,137.8
-118.7,169.8
-67.7,-37.3
-135.0,146.0
-56.9,130.4
-70.9,159.1
-125.1,128.7
-68.7,101.8
-99.5,-15.7
-63.8,-19.8
-62.5,-28.2
-67.7,1.7
-117.1,123.8
-62.7,-41.6
-58.3,145.0
-55.7,-29.9
-133.0,136.0
-56.9,-40.8
-68.1,148.4
-61.9,-47.4
-100.0,71.4
-64.4,114.5
-61.2,-47.4
-51.6,-40.5
-57.1,137.1
-93.6,135.6
-64.3,125.5
-89.4,-3.8
-66.2,-34.0
-57.0,-51.4
-71.6,132.2
-60.6,139.9
-110.1,111.8
-76.3,-20.3
-73.6,-35.8
-103.8,128.6
-63.0,-25.1
92.2,146.5
-104.4,0.4
-62.3,-26.7
-127.0,134.1
-127.5,116.3
-124.0,148.8
-57.3,-42.4
-59.6,-31.9
-121.4,172.8
-66.3,-38.6
-51.4,-53.3
-74.5,141.5
-142.7,124.3
-100.8,94.6
-70.3,130.9
-157.2,160.9
-122.7,131.1
55.0,61.2
-123.1,149.3
-57.7,-55.0
-95.2,140.6
-104.0,129.2
-48.2,-47.7
-65.6,149.4
-133.9,142.6
-67.0,135.5
-62.3,-47.5
-85.9,149.9
-100.5,142.1
-75.4,-30.1
69.0,13.1
-87.3,-12.4
-89.2,142.1
-54.9,-35.2
-128.7,20.2
-102.1,143.3
-55.9,-47.1
-70.1,145.3
-51.0,-47.1
-59.8,-46.3
-49.2,-61.8
-166.1,158.6
-52.4,-52.2
-122.8,137.4
-63.1,-40.8
-59.8,-28.3
-64.8,-38.8
-100.9,-24.7
-101.2,133.6
-89.7,-22.8
-73.8,-34.5
-63.5,-46.8
-96.8,17.9
-52.5,-55.6
-64.8,144.6
-50.6,145.5
-97.5,125.5
-103.8,140.0
-69.0,-38.3
-94.9,124.4
-116.7,149.6
-71.9,-22.4
-93.9,-10.7
71.9,162.5
-116.1,112.6
72.9,27.5
-103.8,-0.8
-79.1,106.4
60.8,30.2
-66.0,-35.9
-62.2,-42.6
-48.8,143.1
52.0,-172.6
-84.2,82.6
-60.9,-58.3
71.7,173.7
-90.6,-36.7
-84.0,171.3
-89.6,-11.2
-125.8,94.5
-66.6,154.4
-67.6,152.8
-58.7,-36.5
-26.0,134.4
-150.1,172.4
-48.6,-50.5
-69.6,-40.5
-68.7,151.9
49.6,48.3
-68.3,-39.8
-94.0,-6.4
-68.7,-35.8
-84.8,-4.3
-73.0,-31.3
-58.0,124.6
-95.7,10.0
-69.8,155.5
-85.5,-2.4
-75.9,128.5
-87.7,105.5
62.2,29.7
-59.5,-59.6
-81.4,128.4
-109.9,113.4
-110.0,-5.6
-58.1,163.3
-85.6,154.2
-66.3,-29.1
-75.3,153.8
-66.6,-34.1
-64.9,151.5
-56.9,150.0
-56.3,-32.4
-77.5,145.7
-66.3,-38.6
-96.6,169.3
-88.6,112.5
55.0,45.6
-77.9,-23.4
-103.7,116.6
-65.8,-27.4
-66.3,-44.7
-125.3,128.4
-83.5,154.9
-67.2,-35.5
-92.1,128.9
-76.8,-2.6
-166.9,173.8
-68.4,136.5
-131.4,130.5
-97.6,134.0
-71.8,141.8
-51.6,-46.0
-67.5,-30.6
-103.0,129.0
-88.7,5.6
-70.9,113.1
-92.9,-4.3
-57.0,-50.0
-60.5,-44.3
-81.8,10.5
-58.8,-47.1
-91.8,142.4
-78.5,168.1
-130.0,143.2
-77.2,6.8
-106.0,73.4
-85.8,-19.4
-75.6,150.5
44.8,60.7
-57.1,-51.0
93.9,172.0
-76.4,-13.0
-56.6,129.0
-56.1,-41.2
-132.4,169.0
71.2,21.3
-65.7,-28.8
80.6,152.0
-67.3,-40.1
97.5,-159.1
-107.8,155.5
-58.9,-46.1
-69.5,-25.8
-142.0,135.9
-69.6,159.7
-61.8,-52.5
-80.2,155.7
-66.5,-53.1
-62.6,-29.0
-66.6,-38.8
-75.5,153.9
-55.7,-54.2
-59.6,107.0
98.4,153.4
-111.2,138.5
-91.1,-13.6
-117.8,131.3
-138.3,158.0
-59.8,-45.4
-66.3,-38.0
-83.6,-33.4
-76.1,139.5
-60.3,-34.0
-77.8,113.9
-50.9,-53.2
-77.1,-18.2
-92.1,133.7
-54.4,149.4
-131.5,141.7
-123.5,128.2
-72.1,-26.9
-96.3,134.5
-69.9,154.8
-66.9,-41.4
-59.9,-53.2
-74.1,-27.3
-60.0,-56.9
-64.5,-39.7
-65.6,-19.5
-51.4,-66.0
-86.6,-0.6
-67.3,135.3
-59.1,158.7
-64.4,-42.7
70.6,39.5
-68.7,-36.9
-49.6,132.1
-67.0,-50.7
-70.6,-31.7
-45.7,138.9
54.8,28.5
-59.8,-31.8
-101.5,-2.8
-68.3,128.1
60.5,26.8
-126.2,103.8
-55.4,-51.9
-102.3,4.0
76.7,18.8
-64.6,-40.8
-58.1,-47.1
-56.2,131.7
-52.8,-34.9
-113.9,118.9
-61.9,-55.9
-112.1,108.1
-71.4,139.7
-129.3,84.1
-64.4,-29.3
-90.7,-7.4
-77.5,55.4
-61.7,-41.8
-113.4,160.7
-65.5,-45.9
-76.2,158.9
-82.0,145.0
55.0,39.4
-94.1,8.0
177.1,164.0
-159.1,157.1
-60.8,-53.7
-63.3,-37.8
53.0,35.3
-82.2,126.4
-72.0,-20.3
-125.7,139.8
-140.7,134.3
-75.6,118.2
-63.2,-40.8
89.5,-172.0
-97.1,147.3
-72.0,-38.8
-93.5,-13.5
-75.6,18.7
-107.3,133.1
-100.8,141.5
-129.8,149.9
-56.0,-37.4
-61.6,-42.6
-72.3,-26.5
-91.4,-20.4
-88.6,-2.2
-71.3,122.8
64.1,13.7
-81.6,-7.8
-43.4,-55.4
-56.2,112.4
-69.7,-49.0
-116.3,149.8
-59.9,-54.0
-64.7,-37.3
-72.8,-47.5
-141.8,167.8
-59.8,-37.7
-66.7,-32.3
-54.5,-28.7
-84.1,-19.8
51.8,48.4
69.8,23.5
-61.2,-54.1
-68.3,-40.4
-55.2,-54.6
-68.6,-33.4
-54.7,-50.4
-61.6,-34.0
65.6,1.8
-68.3,-35.3
-59.3,-44.6
-74.8,144.0
-59.3,132.8
-81.5,141.2
-178.7,166.5
-89.4,-179.6
-87.5,-4.5
-176.7,-168.0
-57.5,-55.5
-75.1,148.6
-72.0,153.7
-109.1,10.3
-64.0,-36.7
-118.0,97.9
-125.3,127.6
-61.0,-35.7
-59.8,-41.6
-126.3,128.2
-111.3,106.0
-116.4,124.9
-83.3,105.1
-68.6,-56.6
-68.4,-34.8
-112.3,139.9
-60.2,-51.4
-76.4,121.0
-62.8,131.1
-99.9,111.9
-127.2,156.2
-161.1,-168.1
-56.9,-42.7
-80.8,148.7
-75.2,152.5
-122.1,90.9
-88.3,-33.5
-69.5,-42.4
-60.6,-43.6
-52.5,-55.6
-52.7,116.1
-76.5,-16.3
-66.8,-43.5
-59.4,-34.4
-90.1,-2.6
-72.7,-51.5
-86.6,156.6
-67.8,-36.9
-116.3,103.3
-98.5,105.8
-59.3,-47.1
-55.1,-48.4
-96.6,55.2
-99.6,146.6
-65.1,115.9
-93.1,86.3
-56.6,-47.2
-69.2,150.3
-165.5,155.5
-71.0,132.1
-91.1,1.0
-70.5,-50.3
-40.5,131.5
-51.4,141.7
-63.1,-38.9
-92.0,-20.3
-58.1,140.9
-64.6,133.0
-63.8,-41.4
-114.1,139.7
-92.0,124.3
-74.4,122.8
-56.4,158.1
63.3,34.0
-127.3,141.3
-124.9,141.9
-58.4,-51.2
-58.8,-43.2
-58.2,-50.6
-114.3,129.8
-68.2,-35.5
64.4,28.4
-122.3,117.3
54.8,25.7
-80.8,-11.6
-80.0,-8.8
-62.1,-46.2
-68.0,146.7
-62.4,-29.6
-55.7,-49.0
-84.9,-19.9
-83.5,-6.0
-63.1,147.7
-72.7,152.4
-74.0,-49.4
85.7,-176.2
-55.5,-48.0
-140.2,139.2
-66.9,-50.7
-103.7,155.8
-91.3,134.5
-58.3,-43.5
-67.0,107.0
-129.7,123.1
-114.1,148.6
-77.4,155.6
-62.7,-30.2
-63.3,153.9
-128.0,119.0
-105.7,129.5
62.1,33.8
-119.2,117.5
-64.5,118.8
-65.9,-29.1
-85.6,-3.8
-70.7,-50.2
-135.4,174.0
-125.0,132.4
-83.5,149.3
-72.9,-0.3
-68.6,-12.0
-65.3,135.4
-69.6,-48.2
-69.3,-43.7
57.0,32.3
-96.6,1.1
-93.8,40.9
-64.7,-54.3
-105.8,6.9
-62.6,-47.8
-65.2,-47.4
-85.6,-4.9
-60.7,-51.8
-123.8,155.0
-52.2,-58.7
-88.5,-20.0
-100.2,32.6
-128.6,122.2
-91.6,-21.9
-120.3,8.2
-101.7,106.4
55.5,35.6
-89.1,103.9
-85.1,53.1
-78.1,-2.7
-80.2,-6.3
-98.2,118.2
-156.0,170.0
-87.7,11.1
-48.8,-50.9
-87.8,14.8
-64.9,-40.9
-76.1,-24.2
-116.2,152.9
-81.1,149.6
-61.2,-56.5
69.2,27.6
-66.3,176.7
-142.9,141.3
-58.4,-45.0
-105.1,159.1
68.4,173.7
-133.9,149.8
-61.4,163.0
-71.4,128.6
-85.6,133.4
-131.5,129.2
-90.9,121.7
-67.5,-41.9
-90.1,13.0
-109.6,102.2
-47.5,-48.5
-100.1,129.4
-74.3,-38.1
-126.8,134.6
-61.6,155.2
-137.1,148.8
-62.4,-45.3
-76.5,-6.3
-136.4,62.7
-127.5,170.7
-47.1,-57.6
-99.3,84.4
-105.2,128.5
-58.0,-55.5
-76.3,148.6
-117.3,176.0
-81.3,138.0
-94.5,127.6
-72.6,-47.2
47.0,40.3
-103.0,4.1
-135.5,151.9
-89.6,170.1
-97.6,-10.2
-120.0,141.6
-60.1,-38.8
-178.0,-179.5
-75.0,148.8
-126.7,111.4
-87.7,-5.3
-130.3,58.2
-65.4,-44.1
-39.6,136.3
-121.0,132.7
-71.9,142.6
-67.3,-46.4
-91.0,154.8
-122.5,126.0
-60.4,-39.5
89.0,-4.2
-71.2,-8.1
-118.3,129.5
-82.9,-3.8
80.8,-156.9
-63.5,-37.3
-108.4,30.9
-89.5,-9.1
-71.5,-37.1
-74.4,-34.9
48.7,54.0
-80.3,161.5
-79.8,132.9
-70.6,-40.0
-65.1,140.9
66.2,-171.1
-120.4,104.4
-60.9,-57.8
-63.1,-32.1
-94.8,-9.8
-124.2,141.4
-112.0,-7.4
-73.2,140.0
-127.8,138.7
-108.0,115.2
-61.7,-40.6
-98.5,-34.7
-54.4,-44.1
-107.8,120.4
-77.0,145.4
-151.2,159.4
-49.9,-62.7
-80.3,11.5
-68.4,141.5
-101.4,93.2
-69.4,125.3
-56.8,-58.2
-148.6,138.2
-69.7,149.2
-70.8,145.5
-61.7,122.1
-102.7,69.5
-56.8,-47.7
-64.8,-51.8
-61.0,-44.5
-122.1,125.5
-64.7,-168.0
-79.6,145.7
-64.2,160.0
-54.0,-179.9
-56.2,-37.9
-54.1,-55.5
-71.5,128.3
-62.6,-50.3
46.2,50.2
73.2,23.4
-75.0,-39.4
-66.6,-9.7
-88.5,-8.1
-61.7,-40.7
-79.5,162.1
-50.6,-33.2
-75.0,-33.9
-138.5,145.3
-60.1,142.2
-109.7,99.9
-120.9,152.6
-90.2,162.9
-48.2,-37.7
168.1,167.4
-94.4,16.3
-66.2,-28.7
-68.6,-32.0
-49.6,-35.4
-72.8,-36.7
-76.6,-41.8
-149.7,142.6
-70.2,-39.4
-71.0,-42.1
-99.7,15.1
-60.8,-46.7
-69.5,-30.6
-78.2,135.8
-75.3,-30.7
-79.5,2.7
54.3,39.2
-54.6,-47.4
-70.3,-36.4
-158.7,144.1
-94.7,134.8
-93.6,-1.0
-61.3,-51.6
-87.6,9.6
-58.0,-46.0
-53.0,-40.7
-66.6,-20.4
-54.6,-48.2
-120.6,164.1
-89.3,0.8
-85.9,8.5
-107.7,132.8
-69.5,-39.7
-62.6,128.0
-66.4,-27.7
-53.0,-55.0
-57.5,-44.7
-79.5,141.8
162.4,171.3
-68.7,138.9
-83.3,-27.1
-65.5,-47.9
-106.8,162.8
-63.2,-46.0
-54.7,-37.1
-63.6,-38.9
-107.3,1.4
-68.1,-51.7
-103.2,-8.8
-125.2,129.4
-102.7,118.4
83.3,-173.5
-100.1,117.5
-97.4,105.5
-50.2,154.5
-70.3,125.6
-78.1,-39.0
-63.0,-49.9
-66.7,147.4
-129.8,176.4
-47.9,-46.6
-124.7,127.9
-56.2,-47.3
-69.5,-49.1
57.3,35.6
-58.0,-43.8
-118.8,113.5
-70.7,-20.8
-66.7,146.4
-169.1,179.7
-155.7,173.5
-52.7,-50.2
-62.4,-45.3
-67.7,-34.7
-135.6,64.5
-74.3,-41.1
-56.1,165.8
-52.9,-47.1
-70.6,-31.7
-128.9,125.9
-47.5,-61.4
-67.1,-31.1
113.7,-126.0
-71.6,155.4
-55.8,-58.9
-60.6,-48.6
-71.3,-176.6
-63.7,-34.4
-66.4,-32.7
-105.2,136.0
-60.4,-40.1
-88.3,-18.5
-103.4,159.7
-89.7,145.8
-103.8,149.0
-101.5,105.6
-69.5,106.7
-85.9,3.5
-76.9,-25.5
24.1,67.5
-75.7,129.6
-65.5,-48.1
-54.2,154.4
-65.7,-25.6
-68.5,-41.3
-64.3,129.8
-54.4,-47.5
-90.3,6.8
-55.5,-40.2
-77.5,136.0
-127.1,142.6
-120.5,121.2
-56.5,120.8
-84.7,-7.1
174.4,161.6
-143.9,132.0
-72.9,160.2
-126.9,133.6
-70.7,142.7
-109.3,119.9
-139.3,128.0
-74.9,-34.0
-66.1,-35.1
-68.9,125.7
-73.8,-59.3
-92.2,-13.2
-55.4,-46.2
-120.2,150.5
-57.1,-54.9
-52.3,-56.6
-101.1,12.1
-80.0,-2.6
-67.2,-44.1
-110.1,19.0
-64.5,156.0
-67.6,-31.7
-51.0,-52.5
-85.4,-10.3
-73.7,-42.4
-77.6,176.9
-58.0,-23.6
-75.5,-37.5
-62.2,-34.2
-165.4,165.0
-105.0,34.9
-89.3,151.5
-115.5,162.9
-124.1,125.9
-82.2,145.0
-70.8,-44.9
-68.3,-35.4
-117.3,151.9
-62.7,-40.0
-127.5,150.9
67.6,7.7
-58.2,163.6
-88.5,-36.0
-68.0,-36.2
-65.9,-44.6
-97.7,150.4
-62.2,-33.1
-93.6,-1.1
-114.4,146.5
-115.0,132.2
-60.7,-42.3
-93.3,115.8
-61.4,149.7
-178.6,153.8
-62.9,-30.3
-124.3,140.1
-101.4,121.7
-62.3,-43.8
-106.0,126.0
-113.4,108.2
-60.8,-41.7
-72.4,-35.7
-90.0,-2.2
-62.8,124.9
-61.3,-49.3
-65.0,-41.9
-56.5,-53.1
-85.2,-10.1
-61.3,-39.8
-74.1,-7.5
-58.2,-43.3
-72.5,-32.9
-142.8,116.4
-66.6,-24.3
-71.6,152.6
-54.4,151.2
-101.8,142.9
-62.1,-47.0
-70.3,-35.0
-73.9,-37.9
-83.0,-3.4
-62.6,-60.8
-85.7,-13.7
-69.5,142.3
-112.5,129.6
-56.3,-48.4
-64.0,150.6
-48.9,-55.8
-84.2,-44.1
-54.4,-54.6
-63.9,-31.4
-134.9,135.7
-57.0,-55.2
-115.4,162.8
-74.4,-29.3
-65.6,-45.7
-67.8,-44.7
-50.3,-49.4
-56.1,-35.2
-87.1,169.5
-71.1,-42.4
-60.8,-50.1
79.4,-3.1
-101.3,126.7
-167.2,-170.4
-137.9,129.0
-102.1,1.3
-65.1,-46.3
-50.1,-44.7
-101.0,8.7
-71.3,134.3
-95.3,17.7
-69.3,-36.4
-63.6,-24.2
-87.9,-8.4
-98.3,8.3
-79.1,147.2
-133.0,147.9
-59.4,121.9
-89.9,121.5
-143.7,152.0
-71.4,-37.4
88.7,-173.8
-89.1,-8.8
-136.6,163.3
-79.0,-32.3
-54.9,-55.5
-77.2,-34.8
-64.6,-35.6
-84.6,-34.0
-73.1,136.0
-79.1,-7.6
-68.3,-30.9
-70.4,-34.0
44.3,48.3
-127.0,137.3
-98.3,11.8
-66.8,121.2
-88.9,140.4
48.2,48.4
-52.0,-40.2
-54.2,-57.6
-59.5,-50.2
-100.5,125.0
-65.4,-38.1
-64.6,-42.5
-59.1,-53.7
-141.8,144.5
-151.9,102.5
-51.1,-58.3
-69.5,-42.9
-56.9,-59.9
-73.7,-22.2
-92.4,-2.1
-120.6,22.6
-103.9,127.6
-75.6,161.6
46.9,48.8
-57.4,-25.5
-81.4,117.2
-114.8,35.7
-52.8,-52.7
-74.0,140.0
-71.6,-44.4
-46.6,-60.6
-89.3,171.6
-65.6,-39.0
-53.7,121.8
-89.2,-8.9
-59.9,-41.8
-66.2,140.0
-61.1,-37.5
73.6,-168.7
-115.0,134.1
-81.8,-36.1
121.6,-167.8
-61.8,-60.5
68.7,38.0
-93.4,6.3
-97.6,123.1
-118.5,137.5
-117.3,163.3
-56.9,-28.3
-63.3,-35.6
-71.6,-28.2
-100.9,139.3
-116.9,152.0
-68.4,116.0
-101.4,27.7
-73.6,-54.8
-142.9,177.7
-59.0,-44.7
-67.0,-52.4
-75.7,-11.2
-69.3,-39.2
-69.4,-38.0
-55.5,-16.3
-68.8,142.2
-57.6,-48.8
-70.1,-44.1
-76.0,-33.0
-81.4,124.6
-137.1,144.2
-123.7,128.3
-56.4,-70.0
-62.9,-42.2
-84.8,-3.0
-69.3,-43.9
-50.7,-37.7
-66.5,131.1
-63.6,153.0
-117.3,121.8
-74.4,123.1
-112.2,79.6
-68.8,-44.3
-142.4,125.3
-80.5,-33.6
-91.9,99.8
-83.7,141.1
-74.3,-35.3
-96.0,156.3
-61.8,-39.4
-57.9,-41.2
-55.3,-53.6
-105.3,114.5
-102.3,-16.7
-126.1,121.0
-75.3,-28.4
-59.0,-30.7
60.4,39.1
-62.3,137.7
-59.8,-35.0
92.6,-176.0
-118.2,88.2
-63.5,-39.8
-70.8,-26.3
-57.4,-49.5
-118.4,124.9
-93.9,142.7
-72.5,159.0
-86.0,1.5
-70.4,-29.4
-68.3,155.5
-65.9,-48.6
-32.2,138.8
-55.2,-26.3
-134.2,127.7
-87.7,-18.4
-76.6,119.0
-121.6,156.7
57.0,40.4
-156.0,118.8
-64.8,-52.3
-142.4,111.0
-111.6,-9.7
-58.4,176.6
-63.5,-46.8
-55.6,-54.2
62.3,16.3
-58.4,-44.5
-65.3,-35.2
-67.6,-38.2
-69.8,-40.0
-84.5,159.3
-126.0,49.2
-64.3,-45.4
-62.9,-20.3
-62.0,-34.1
73.3,178.8
-51.5,-47.3
-77.1,154.1
-113.5,155.8
-60.1,-38.5
-64.1,-22.0
-73.9,-27.5
65.5,35.3
-67.8,-36.1
-71.9,-57.6
45.3,174.5
-63.1,-41.7
-119.5,136.9
-100.3,138.3
-59.0,-38.2
-74.0,163.8
-122.6,141.1
-111.3,133.2
-78.0,134.8
-55.9,-54.8
-62.0,-33.2
-61.3,-46.9
-102.8,-16.8
-64.8,134.5
-67.7,112.1
-57.5,-40.3
-68.0,-31.4
-98.4,107.3
-56.0,-50.2
-84.0,136.7
-55.5,-55.8
-83.3,132.6
-76.9,-20.2
-54.9,-51.4
-61.7,-43.4
-72.6,137.1
-110.1,10.9
-52.9,-56.8
-65.5,-34.0
-56.6,-57.1
-84.8,-20.3
-44.9,136.9
-69.0,137.7
-68.0,-44.8
-138.1,171.0
-59.0,-44.9
-75.7,136.4
-78.7,152.5
-51.9,145.6
-63.9,-34.3
-78.5,-11.0
-108.1,119.2
-52.4,165.0
-86.9,-10.4
-65.2,-31.4
-132.1,153.6
-67.3,-30.6
-72.8,-28.6
-66.7,-29.9
-73.4,141.6
-98.6,10.5
-47.7,132.4
-75.4,146.9
-100.1,-4.8
-119.0,110.5
-53.7,-47.8
-75.8,-17.4
-67.3,61.5
-122.2,148.8
-93.6,12.8
-71.3,-17.0
-92.7,159.4
-62.1,-50.6
-110.6,54.1
-58.2,-46.3
-41.4,141.0
-112.5,165.0
-113.6,122.4
-107.8,128.7
92.0,176.6
-67.5,-40.0
-69.7,-33.8
-146.9,167.1
-87.7,0.9
-124.8,159.2
-51.1,-55.6
-97.1,4.3
-93.7,8.0
-70.4,154.6
-108.6,109.5
-103.1,122.5
-71.5,128.4
-60.9,-22.0
-96.3,130.5
-60.1,129.0
-135.5,108.9
-75.5,-49.8
-67.3,-48.9
-61.3,-41.2
-91.5,-8.6
-73.2,151.0
-61.5,-39.2
-75.5,161.6
-64.6,149.6
-63.2,-48.7
-50.9,-42.9
-143.3,120.4
-145.5,110.9
-65.9,135.1
-96.5,109.9
-62.8,-40.7
86.8,-159.4
-66.1,-14.0
-106.4,155.3
-54.3,-57.2
-89.9,-11.9
-137.3,154.2
-122.2,179.6
-49.7,123.4
-134.4,146.1
-66.2,-47.4
-125.9,167.3
-133.9,131.4
-100.7,-5.6
-111.3,111.5
-72.9,-30.3
-124.4,132.7
-94.4,-1.6
-62.9,-55.5
-137.0,134.6
-82.4,159.9
-68.2,-23.5
65.7,28.2
-48.9,-61.9
-131.3,-179.4
-71.7,-48.7
-103.9,-4.2
-133.4,131.9
-112.9,137.6
-142.5,139.6
-65.7,145.5
-70.2,147.6
-69.1,149.6
-72.2,129.7
-61.7,165.1
-67.3,-47.1
-59.2,-57.3
-81.4,-17.0
-52.6,132.8
60.9,24.6
-103.7,138.4
-143.4,162.5
-134.8,52.6
-101.6,-13.7
-147.1,113.9
-68.3,141.1
-140.4,136.4
-54.0,-42.6
-52.7,-45.1
-94.3,150.2
-63.5,-40.7
-117.3,89.2
-62.9,-35.8
-57.9,-41.5
-76.2,-5.1
68.7,14.6
-153.6,137.2
-70.6,-46.2
-61.7,-2.2
-134.2,177.3
-60.5,-41.0
-100.6,-11.2
88.6,141.5
-54.9,167.4
-168.5,152.8
-84.6,150.0
168.4,-172.4
-134.9,129.1
-106.7,100.6
-71.8,-44.4
-64.1,126.7
-56.8,139.3
-65.9,123.4
-158.3,137.1
-59.9,-36.0
-55.4,-57.5
-64.1,-41.2
-71.5,111.3
-127.9,138.7
-86.9,112.0
-70.2,-16.0
-65.0,-38.4
49.2,53.0
-60.5,-47.8
-68.7,-37.5
70.8,35.5
-63.8,-49.9
-161.9,135.0
-62.8,-49.0
-70.5,170.0
-93.6,138.4
-76.4,143.8
-67.5,-49.6
-63.9,145.5
-75.3,-8.9
-92.3,134.9
-79.3,149.7
-69.3,-47.9
-64.4,-32.3
-76.9,-4.8
-117.9,141.1
-118.4,136.9
-56.7,-39.8
-75.7,-4.3
-86.8,5.7
177.2,164.8
-48.0,-39.3
-67.1,-43.3
-59.8,-51.1
-82.3,5.0
-74.6,146.5
-61.2,-44.9
-61.5,-51.7
-127.0,127.4
-67.9,139.3
-58.2,-41.4
-119.9,158.3
-60.2,-32.6
-66.4,-38.1
-61.2,143.7
-141.0,129.9
-109.7,124.3
-66.8,-44.1
-67.4,177.5
-53.4,145.5
-74.5,-40.4
-133.1,132.9
-133.2,123.8
-66.1,-46.1
-84.1,103.4
-66.5,148.6
-77.1,-28.9
-72.5,141.4
-83.1,147.2
-130.4,143.2
-77.7,-24.6
68.1,37.0
-67.5,-28.1
-79.0,133.5
-41.6,127.7
-58.3,-41.9
-66.5,150.0
-128.9,151.2
-66.1,147.8
-51.9,-42.3
-71.2,116.8
-121.1,138.1
-125.4,130.3
-69.2,-36.5
-125.9,140.9
-65.8,136.0
-59.9,143.6
-70.3,-39.0
-73.8,141.8
-54.6,-46.9
-57.9,159.6
-104.7,130.5
-97.4,12.6
-56.5,-42.4
-77.7,132.7
-70.1,145.9
-54.2,-47.7
-79.2,114.1
76.3,-171.9
-64.5,-45.7
-80.4,8.3
-71.2,-24.4
-89.3,148.1
-65.3,-27.6
-62.1,-57.1
-46.7,136.3
-68.5,-42.7
-59.6,-45.0
-54.3,-47.2
-77.2,135.3
-119.9,-179.1
-62.9,-28.3
-128.5,127.4
-63.2,-42.7
-64.2,-35.7
-79.3,146.7
-82.7,130.7
-139.0,-179.9
-57.6,141.1
-90.7,-4.4
-172.6,-179.1
-53.4,159.5
-105.9,130.8
-58.9,-51.0
-123.7,147.0
-70.4,-41.0
-56.6,-53.2
-118.9,143.3
-114.3,132.1
-60.7,-57.3
-52.0,-43.6
-52.4,-57.1
-64.8,-31.2
-69.4,-51.0
-67.4,158.7
-92.5,-1.5
-98.5,14.1
-51.1,-21.9
-122.6,141.0
-73.0,156.2
-67.5,-49.1
-87.1,130.0
-66.2,-39.9
-67.9,-31.9
-75.2,-45.7
-63.1,-46.2
-59.2,-63.4
-84.5,0.1
-177.5,168.4
-117.3,130.2
-63.8,-49.5
-129.6,129.0
-58.3,153.7
-84.3,60.4
-56.3,154.2
-73.1,-34.4
-62.5,165.5
-131.2,66.4
-56.0,-49.5
-122.8,137.9
-80.8,-13.2
-96.3,-0.5
-52.6,-35.5
-134.5,161.9
-89.4,-13.6
-51.3,137.6
-110.3,133.4
-89.2,-5.1
-116.7,148.2
-56.9,165.1
-149.4,133.1
-98.8,38.3
-132.8,156.5
-71.8,4.9
-63.3,-47.6
178.9,176.8
-61.7,-37.8
-69.1,-40.6
-62.0,-29.8
-127.3,173.7
-99.1,131.6
-65.5,-44.8
-130.4,124.6
-65.2,-40.8
-64.6,136.5
-102.1,154.1
-123.0,136.8
-135.0,144.9
-73.7,164.6
-89.5,-5.6
-85.0,140.0
-119.0,106.8
-75.1,141.4
-80.3,129.4
-74.7,-40.5
-57.1,-44.8
-101.8,143.4
-138.1,145.8
-62.7,-34.1
-146.0,159.6
-76.1,140.5
-110.7,16.1
-139.7,136.7
67.2,10.3
-59.5,-40.9
-56.9,-42.4
-71.8,125.6
-118.9,138.1
-118.0,151.5
-59.0,-43.1
-55.3,-37.8
-59.9,-46.6
-65.4,155.1
-54.6,-53.0
-63.8,136.3
-124.1,99.3
-133.8,132.6
-77.0,155.2
-134.9,162.6
-85.9,4.3
-95.7,15.4
-54.6,152.9
-65.7,142.3
-89.8,7.6
-59.0,133.2
-85.3,157.8
-107.2,139.4
-73.9,-44.5
-67.4,154.4
-64.6,-34.1
-97.2,127.7
-86.7,107.1
-59.8,145.1
-68.2,136.2
102.0,-157.0
-93.8,135.9
-56.9,-35.2
-56.1,129.6
-72.8,13.4
-67.0,-31.5
-73.9,138.0
-94.8,-16.7
65.2,-179.5
-64.1,132.6
-87.3,2.0
-128.2,166.7
-74.1,-35.3
-87.7,11.4
-58.2,-44.9
-51.9,-49.8
-47.6,-45.3
-64.5,-15.3
-97.7,-26.4
-57.9,-51.1
-62.7,-39.7
-59.5,-33.9
-61.4,149.8
-119.4,142.9
-103.4,136.5
-138.8,161.1
-40.1,115.5
-95.1,172.4
-65.0,153.1
-98.6,149.5
-81.2,137.1
-77.8,-10.4
-57.2,-24.6
-89.6,-19.1
-60.7,-36.7
-63.8,-49.1
-70.4,-42.8
-140.9,154.7
-126.2,168.9
-63.0,-49.2
-60.4,-46.5
-67.7,-33.0
-90.1,138.7
-163.1,163.8
-58.9,-18.7
-154.6,137.7
-67.7,-41.9
-53.9,-51.3
-68.4,-45.7
-72.7,129.8
-111.3,127.3
-55.3,-42.6
-74.4,-35.6
68.0,32.8
-113.6,142.9
-63.8,-53.8
-115.1,163.7
-61.2,-31.9
-67.3,-57.7
-58.1,-49.5
94.7,179.4
-63.6,-27.2
-104.7,110.7
-94.8,160.2
-90.7,158.9
-52.0,-53.7
-114.6,147.9
-152.7,178.5
-70.0,-26.2
-150.1,150.3
-66.7,-43.4
-87.9,144.8
-60.4,-38.9
-69.3,145.3
-141.1,157.1
-123.6,144.7
-69.1,119.8
-104.5,118.8
-118.4,148.8
56.2,23.9
-65.0,134.3
-98.4,-8.7
-143.2,143.3
-56.5,-51.0
-101.5,148.8
-126.3,155.4
-105.7,66.2
-68.4,-48.7
-70.4,-50.0
-127.2,-159.7
-154.7,-176.7
-70.5,131.1
-60.8,131.0
-61.0,-33.2
59.0,37.3
-81.5,107.0
-53.6,-51.5
-92.7,147.3
-147.9,140.6
92.1,-179.6
-82.1,-12.9
-135.1,150.7
-72.4,-30.0
-79.1,-8.7
-73.8,-25.1
-64.3,-42.1
-51.1,137.8
-76.4,151.6
-88.0,-5.5
66.4,25.4
-71.0,-44.7
54.5,43.1
-47.2,-57.2
-62.5,-32.9
-69.1,-33.4
-73.0,141.6
-100.6,-3.5
-143.6,106.4
-83.0,-3.8
-64.0,-32.1
-70.3,-42.1
-54.3,-49.0
-65.4,138.1
-76.5,144.1
-38.3,122.4
-48.0,135.9
-136.9,142.4
-81.3,122.0
-119.3,128.3
-68.6,-25.3
-81.7,123.8
-62.4,-38.4
-70.4,-52.6
-53.9,135.7
122.5,-163.1
-70.3,147.3
-103.9,131.7
-61.7,-39.1
-67.4,-37.0
-69.0,-31.9
-109.3,53.0
-50.0,-47.8
-73.0,143.5
-107.6,-2.7
-106.1,-8.0
-91.4,-7.5
-64.0,-38.2
-66.1,-46.0
-80.6,146.5
-56.7,-53.5
-63.4,127.6
-101.2,149.8
-106.4,7.1
-55.9,135.7
-126.0,141.5
-87.6,134.5
-79.7,129.2
66.5,19.7
-68.7,-42.2
-59.6,-51.4
57.8,38.5
-163.5,173.6
-89.3,136.4
-47.4,152.9
-121.5,129.2
-61.6,-54.3
64.8,7.0
-109.5,32.9
-67.1,-32.8
-74.5,163.6
73.0,11.3
-70.8,160.5
-72.7,-2.9
-51.0,162.0
-58.5,-45.4
59.2,50.3
-51.0,-41.8
-123.5,123.2
-59.7,131.7
-67.5,106.3
-92.5,-9.4
-105.9,26.6
-98.4,61.4
-127.0,163.4
-56.4,-34.0
-110.0,135.5
-70.8,150.4
-142.3,148.7
-75.4,-37.5
-148.0,168.9
-81.7,145.4
-61.7,-31.6
-51.7,-56.3
-86.9,128.2
-75.8,157.3
-72.1,-35.8
-65.7,144.3
-61.3,177.5
-62.3,158.9
-62.1,-56.0
-73.4,70.6
-124.8,-178.2
-57.4,-49.2
-60.4,-41.8
-57.2,-48.2
-122.7,104.7
-64.4,145.7
-67.1,-40.2
-59.2,-44.6
-61.4,-54.5
-101.1,125.3
-70.7,161.3
-87.2,173.1
-123.3,129.6
-76.6,-18.4
-57.9,-41.8
55.1,40.7
-102.6,158.6
-92.6,124.3
60.3,21.6
-62.3,-40.1
-143.8,98.7
-58.5,-42.5
-63.8,-34.7
-122.9,120.7
-71.0,-44.2
-61.1,155.4
-56.5,-49.5
-102.7,81.1
-64.1,-34.7
44.9,45.3
-65.7,-36.0
-59.3,-53.0
-169.3,-160.4
-61.0,-38.1
-38.4,-55.5
-129.5,111.3
-73.7,-32.3
-93.1,6.5
-65.6,134.4
51.1,59.4
-55.4,-41.2
-84.1,-41.5
-61.8,-45.4
-65.4,125.6
-129.4,140.4
-108.6,1.5
-83.4,151.1
-97.7,103.2
-102.3,133.3
-73.1,149.0
-66.7,-35.4
-70.5,-50.6
-83.9,130.8
-69.5,-33.3
-107.8,162.7
-64.9,149.6
-60.7,-42.6
-55.1,149.7
-62.4,165.9
-69.3,-38.2
-73.3,-33.2
-103.3,-2.1
-122.3,112.9
-111.0,111.9
-162.3,130.6
-112.0,137.1
-71.5,-30.6
-132.0,165.6
-78.2,-24.3
-113.4,131.3
85.4,176.8
-161.7,132.8
-61.8,-36.2
-57.7,-38.2
-59.1,-47.8
-60.1,161.5
-63.7,-40.2
-81.0,140.0
-128.6,129.5
-103.9,10.8
-128.5,159.3
-53.7,-49.4
-78.0,-29.2
-76.4,-34.2
-66.7,-39.7
-96.2,89.3
-73.9,-31.5
-128.9,166.3
-95.5,117.8
-89.6,-4.6
-89.8,0.7
-116.6,146.9
-56.6,-44.8
-59.3,158.8
-70.9,-23.6
-164.2,130.4
-149.6,127.8
-64.7,-30.4
-55.9,-53.4
-88.8,-6.7
-65.7,76.3
-71.1,134.9
-113.7,144.4
-74.1,136.0
-87.3,81.8
-121.3,162.4
-64.1,-44.4
78.5,28.1
-69.7,131.1
-67.1,144.9
-83.7,-10.1
-51.3,-59.0
-49.6,147.0
-70.2,-40.6
-54.8,-45.3
-86.9,7.0
-93.2,-1.2
-64.2,-39.3
-67.0,122.1
-77.0,146.5
-94.7,-6.4
-136.6,156.7
-65.0,-36.0
-73.6,-44.6
-95.7,17.5
-95.5,150.1
-64.4,-51.3
-71.3,-34.4
-105.1,15.2
-54.3,-42.3
-126.7,31.8
-76.9,-27.6
-128.1,122.6
71.4,16.2
-48.7,145.6
-56.0,142.5
-55.2,-40.6
-67.3,-51.9
-68.8,-38.4
57.7,33.7
-64.0,-44.4
-97.9,142.8
-141.2,155.4
-92.2,13.7
-130.5,144.2
-91.1,-3.9
-74.0,140.4
-72.2,-38.7
-120.4,122.6
-69.5,-44.1
-94.3,-3.2
-87.6,75.7
-71.5,-30.0
-121.5,123.3
-109.9,-11.9
-56.2,-53.1
-65.7,-36.9
-53.1,-51.4
-43.9,141.3
-66.0,1.7
-149.5,-176.4
48.9,41.5
-70.4,-45.3
-57.6,-51.8
39.1,61.2
-70.4,-40.7
-63.2,-58.5
-72.3,127.9
-127.3,118.0
-94.7,106.3
-63.7,-33.0
-137.5,157.6
-66.5,-40.1
-115.6,119.4
-68.2,-29.1
-60.9,-28.3
-58.6,-52.5
-132.5,128.9
-68.8,152.5
-111.5,142.4
-64.2,-46.9
-78.6,135.0
-94.2,126.5
79.5,1.1
-59.6,-46.3
-57.0,-47.7
-88.2,137.6
-93.1,-3.9
45.6,34.7
-61.9,-43.5
-90.7,-16.1
-56.9,156.2
-69.2,-30.3
-58.0,-46.9
-57.9,-35.1
-55.7,-45.7
-69.3,-49.4
-47.9,119.5
-56.4,-60.0
-97.0,123.0
-55.8,-45.6
-65.7,-58.0
-90.7,118.0
58.7,24.7
-70.5,-44.9
-69.6,113.6
-76.4,-17.6
-80.0,166.0
-78.7,-36.2
-85.0,-16.2
-114.2,-5.4
-71.1,-43.2
-53.7,-49.5
-74.3,147.3
-107.0,128.2
-64.8,-42.7
-120.8,99.6
-63.1,-51.4
-106.7,134.5
-98.8,-157.9
-90.9,93.9
-106.5,10.0
72.5,17.7
-54.6,132.9
-83.7,132.6
-58.4,-28.3
-65.0,-36.0
-67.4,-40.2
-87.7,157.7
87.5,177.5
-49.9,139.3
90.2,167.6
-72.3,-40.5
-76.3,143.2
-108.8,-16.4
-64.7,-41.5
-65.3,-41.8
-119.3,7.1
-68.1,-48.1
-52.7,138.4
-65.4,-33.1
-67.1,-10.2
-114.8,118.5
-69.4,-9.6
-64.5,-49.8
-66.5,-29.0
-83.2,133.8
-63.5,125.7
-53.4,-54.4
-70.4,-30.0
-62.8,98.5
177.5,165.1
-98.1,124.9
-83.9,151.8
-121.7,143.4
-153.0,122.2
-62.2,-47.2
-70.6,-44.7
-84.3,-20.5
-103.3,148.9
-151.5,145.4
-58.9,-46.6
-61.5,-38.5
-127.8,156.1
-66.0,155.2
-61.3,132.2
-130.1,101.0
62.5,8.4
-109.6,162.1
-61.5,144.1
-69.7,-6.6
-108.0,139.4
-105.1,113.4
-69.8,-35.5
-68.5,-42.2
-76.9,127.7
-70.0,-39.8
-71.0,139.3
-74.6,132.2
-138.9,36.9
-118.0,159.0
-66.4,146.6
-130.0,127.0
-74.7,-26.0
-89.6,138.2
-78.7,-38.5
-79.0,-4.8
-83.5,-9.7
-64.7,-31.9
64.3,24.4
-61.1,121.9
-63.9,-51.8
-56.6,-50.6
-94.2,150.9
-60.9,-40.7
-80.6,151.2
-103.5,22.5
-61.2,156.7
-152.8,108.6
-68.3,152.7
-138.5,137.5
-147.8,119.6
-100.8,159.8
-126.3,118.4
-46.3,-53.9
-77.7,138.6
-81.6,162.2
72.3,-163.6
49.7,29.8
-60.0,-38.2
-67.2,127.1
-72.0,134.9
-79.8,147.6
-152.2,142.4
-61.8,166.2
-66.7,-45.9
-86.5,144.8
-63.5,-41.0
-88.3,9.0
-107.6,145.9
-93.8,-34.8
-66.1,-32.5
-55.3,-47.5
-61.5,-25.0
-86.4,156.7
-54.5,-37.1
-73.2,-47.2
-103.7,-12.7
59.3,32.3
-102.7,156.3
-63.5,-55.6
-57.9,-45.4
-53.9,130.6
-94.9,2.3
-69.5,-29.3
-124.0,106.2
-102.4,14.8
-61.5,-44.1
-55.3,-56.9
-57.7,130.4
-75.5,-36.5
-58.1,-54.5
-145.2,170.0
-63.2,-40.8
-62.6,-49.6
-67.1,-36.3
-62.7,-51.1
-97.0,119.7
-142.7,146.1
-54.7,-49.1
-103.7,5.7
-111.5,128.5
-62.3,116.8
77.3,158.1
-88.5,146.6
-69.6,-30.9
-139.7,141.4
-86.6,-39.1
-166.6,167.3
-67.4,-36.3
63.2,32.2
-63.5,-49.2
-121.3,146.4
-76.3,149.0
-54.4,-35.1
-65.9,136.9
66.6,21.4
-54.5,-56.4
-64.3,-41.3
-139.3,69.9
-72.9,-39.9
-53.1,-45.9
-74.7,148.4
-115.6,-6.1
-62.4,-31.4
-59.0,-31.5
-48.3,-50.0
-59.5,-43.2
-115.3,161.1
-74.4,142.2
-56.5,-23.7
-88.8,144.2
-123.9,145.6
-72.8,-43.3
-66.3,141.1
-121.5,91.6
-81.7,-6.9
-124.3,143.5
-56.3,-35.5
-80.4,177.6
-80.2,135.0
91.1,-169.6
-65.3,153.6
-49.5,-46.5
56.3,54.7
-60.4,140.9
-70.6,-45.1
-117.1,130.8
-141.9,145.9
-53.5,-55.4
-62.9,-49.4
-131.7,163.5
53.9,36.7
-65.9,-44.5
-65.3,-47.5
-131.7,157.9
-66.2,-44.3
-55.4,-59.1
68.0,12.3
-55.6,-43.3
52.7,41.2
-91.5,-10.1
-70.2,-43.5
-111.7,107.8
-77.6,-14.2
-69.6,-46.4
-75.0,-35.9
-64.6,-13.8
-78.8,-43.6
-77.3,-21.2
-65.9,-33.2
-67.0,-42.5
-125.8,127.4
-95.8,156.1
-104.0,125.0
-82.1,117.7
-57.4,-52.1
-55.8,136.5
-58.4,141.8
-67.5,-42.4
-79.5,119.2
-56.1,-32.5
-70.8,-52.9
-157.5,152.3
-56.3,-43.7
-143.2,140.5
-70.0,-43.4
-89.3,-3.6
-62.6,-46.0
-47.9,-55.9
-51.3,-50.0
-149.1,122.4
-62.8,-49.4
-66.0,-51.1
-99.7,106.6
-78.2,-17.3
-74.0,124.6
-88.6,-2.9
-102.4,160.7
-62.6,-37.7
-107.8,137.9
-92.7,106.2
-121.5,130.2
-63.7,159.5
-131.5,157.4
-56.7,-35.6
-90.3,-27.6
-62.0,-39.6
-59.3,-50.6
54.2,48.2
-106.9,126.4
-65.0,-35.9
-112.9,160.7
-56.8,-45.4
-72.2,-11.8
-58.3,-36.7
-104.1,151.1
-69.4,-46.2
-130.4,129.4
-64.9,-56.3
-69.6,151.8
-67.0,-44.0
-97.6,140.2
-114.2,112.5
-68.9,121.2
-58.2,136.2
-131.6,151.3
-98.5,94.2
-72.5,-36.0
-107.1,126.6
-61.0,135.0
-68.1,-33.9
-70.5,133.6
-68.0,-43.9
-61.5,-48.4
-87.4,128.9
-55.8,-54.1
-108.4,38.7
-102.1,157.3
-118.3,149.9
-70.7,148.3
-57.9,-60.6
-79.5,-13.6
-66.4,-35.1
-112.8,111.6
-135.0,161.3
-67.9,-36.6
-93.1,-12.3
-67.4,-41.9
-82.7,145.0
-150.2,129.9
-71.8,-38.6
-115.7,136.3
-75.1,-19.2
-55.9,151.0
-107.9,141.5
-106.8,110.7
-79.8,-8.7
-69.9,134.4
-56.4,-41.4
-65.8,-29.9
-74.4,156.4
-56.7,-51.6
-175.5,-179.8
-69.4,131.7
-65.9,-41.7
-63.6,137.1
-120.2,146.0
-128.0,174.3
-78.7,-5.6
-74.0,-32.0
-57.1,-40.7
-80.6,-11.6
-60.1,-60.2
-62.1,-32.5
-56.4,-52.2
-81.0,-8.5
-65.5,-31.2
-58.4,143.5
-65.4,-42.0
-76.9,-33.8
-105.2,150.7
-62.7,-45.3
-104.0,115.5
-121.5,120.4
-99.3,122.3
-107.1,138.6
-78.5,146.8
-100.8,119.9
-101.7,129.0
62.0,16.1
-92.0,140.5
-89.3,4.5
-94.4,-7.4
-135.5,142.0
-53.4,-46.1
-62.8,-41.4
-58.8,-42.6
-73.6,-31.0
-71.3,-32.7
-82.2,-0.8
-66.9,131.2
-130.9,157.2
-63.7,-35.9
-99.4,-6.8
-56.5,139.9
-125.8,148.1
-69.7,161.6
-112.8,145.6
-59.5,-53.2
-123.3,143.9
-89.9,142.3
-67.8,136.1
-76.9,178.8
-66.3,137.0
-53.1,-49.9
-61.3,-40.6
-39.9,-73.7
-76.0,160.1
65.0,23.1
-56.6,-51.8
-108.5,158.9
-82.2,179.0
-136.0,129.0
-133.0,168.4
-56.5,-48.0
-62.6,-51.6
-58.8,130.7
-111.2,131.5
-63.9,135.0
-105.4,122.1
-152.4,-178.8
-88.2,57.4
-62.9,-42.8
-70.4,-33.4
-111.3,91.9
-53.1,-61.5
-53.7,-55.2
-106.3,123.4
-89.9,177.2
-54.2,-42.6
-68.9,-50.6
-75.8,134.5
-150.9,129.2
-55.3,-43.2
95.1,139.0
-68.5,-48.4
-80.2,111.4
-116.5,157.9
-62.3,-50.0
-111.6,143.7
60.2,26.2
-59.8,-46.0
-68.8,-38.8
-61.4,-31.2
-66.9,-46.5
-77.0,157.6
-113.8,151.7
-54.1,-56.0
-53.8,135.1
-66.4,-48.8
67.0,26.9
-60.4,-34.9
-80.1,157.1
-121.1,117.1
-64.4,-30.7
99.6,172.3
151.6,178.4
-86.5,133.0
-73.5,-36.7
-107.5,145.3
-143.6,170.4
-65.8,-42.3
-69.5,-35.8
-57.1,-26.6
-65.6,137.8
-40.9,-52.3
-104.1,36.7
-64.5,-43.5
-117.3,138.2
114.3,-178.6
-68.3,-43.1
-63.4,-20.2
-81.9,122.1
-55.6,-45.6
-62.0,112.6
82.2,-4.1
-55.1,-47.2
-62.8,-43.2
-63.6,-39.5
-88.0,153.0
-107.0,-3.4
-68.1,126.7
71.1,11.3
-143.4,117.4
-142.2,132.6
-145.7,144.3
-71.3,-21.0
-141.3,167.8
-104.6,148.5
-96.2,132.1
-65.1,-29.3
61.3,40.7
-96.2,126.4
-109.9,22.6
-57.7,-38.4
-59.6,-25.5
-59.9,130.6
-54.4,152.6
-152.2,134.0
-133.5,149.9
72.0,30.0
-65.4,139.1
-63.4,124.7
-54.0,-37.7
-125.4,149.1
-74.0,131.7
-72.4,141.9
-86.2,147.0
-81.9,-40.9
-141.3,60.2
-74.8,-32.6
-47.7,-31.0
-139.5,154.9
-63.1,-46.6
-66.7,129.1
-70.2,-18.4
-90.9,-15.6
-77.4,-18.4
-63.7,-54.6
-63.5,-59.4
-128.6,141.2
-73.7,138.7
-51.1,-41.5
-53.7,144.3
-68.9,129.7
-117.0,128.5
-70.3,124.3
101.1,178.7
-63.4,141.9
173.0,172.4
-109.8,152.0
-72.5,157.6
67.5,31.9
71.9,149.5
-120.8,115.9
-72.6,-33.2
-122.6,141.9
-78.0,-20.7
-106.9,91.5
-70.1,-46.6
-81.7,128.6
-68.8,-46.9
-141.3,154.8
-105.8,155.8
-146.9,145.7
-112.7,130.5
-145.1,144.6
-59.5,-40.0
-51.2,-55.7
-92.7,140.8
-59.2,-62.2
-102.0,2.5
-94.0,-9.1
